// Whirlpools, which have a whole-number strength.
import ./plane { Vec }

pub data Whirlpool {
  position: Vec,
  // A positive strength turns the x axis toward the y axis.
  strength: Int,
  // The air is fastest at this distance from the center, and slows to a stop inside it.
  radius: F64 = 12.0,
}
