# Notes

## Open questions about the spec
- **What is "faintest"?** It's taken to be the lowest density, which is what a viewer sees, and not
  the least ink.
- **Does smoke that never stretches fade?** The spec only fades smoke as it thins. Then straight
  smoke that has blown far away would hold the budget for good, and the curls would go in its place.
  So smoke also fades with age. An infinite `lifetime` turns that off.
- **Do whirlpools ever die?** The spec doesn't say so, and they don't. Only the caller removes one.

## Rules that must always hold
1. Merging never changes the whirlpools' total strength.
2. Whirlpools that spin opposite ways are never merged, and there are never more than the budget.
3. Splitting a segment neither makes nor loses ink.
4. I never get more points than my budget.
5. No segment is dropped while a fainter one stays, and visible smoke only goes to meet the budget.
6. No point of smoke and no whirlpool is ever inside an obstacle.
7. A bad number is refused and changes nothing, so I never get a NaN to draw.
