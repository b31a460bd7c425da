// Positions in the plane, and the numbers that callers may give.
import vectors { Vec2 }

pub type Vec = Vec2<F64>

// The flow squares distances and divides by them. Within these limits, that stays finite.
pub const largest = 1e9
pub const smallest = 1e-9

// Each of these is false for a NaN.
pub fn is_in_range(vector: Vec) -> Bool { vector.x.abs() <= largest and vector.y.abs() <= largest }
pub fn is_amount(number: F64) -> Bool { 0.0 <= number <= largest }
pub fn is_size(number: F64) -> Bool { smallest <= number <= largest }

pub data Rectangle { low: Vec, high: Vec }

pub fn Rectangle.distance_to(self, position: Vec) -> F64 {
  (position - position.max(@low).min(@high)).length()
}
