// Short ways to write the circles and directions that tests of every module use.
import math { tau }
import vectors { vec2 }
import ./obstacles { Obstacle }
import ./plane { Vec }

pub fn circle(x: F64, y: F64, radius: F64) -> Obstacle { Obstacle { center: vec2(x, y), radius } }

// The unit vector that's this many whole turns from the x axis, toward the y axis.
pub fn direction(turns: F64) -> Vec { vec2((tau * turns).cos(), (tau * turns).sin()) }
