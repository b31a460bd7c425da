// The parts of an SVG picture that the demos share.
import markup
import ribbons { Ribbon, Vec }

pub fn strokes(smoke: [Ribbon]) -> List<Html> {
  var paths = List<Html>()
  for ribbon in smoke {
    for i in 1..ribbon.points.size {
      (a, b) = (ribbon.points[i - 1], ribbon.points[i])

      // Each layer of smoke hides a share of what's behind it, and older smoke has spread wider.
      opacity = 1.0 - (-1.5 * (a.density + b.density)).exp()
      width = 0.8 + b.age * 0.08
      paths.push("""
        <path d="M{pair(a.position)} {pair(b.position)}" opacity="{opacity.to_fixed(2)}" stroke-width="{width.to_fixed(1)}"/>
        """)
    }
  }

  paths
}

pub fn pair(position: Vec) -> Text { "{position.x.to_fixed(2)},{position.y.to_fixed(2)}" }

pub fn circle(center: Vec, radius: F64, color: Str) -> Html {
  """
    <circle cx="{center.x.to_fixed(2)}" cy="{center.y.to_fixed(2)}" r="{radius}" fill="{color}"/>
    """
}
