import math { tau }
import vectors { vec2 }
import ./flow { Air }
import ./layout { Layout }
import ./whirlpools { Whirlpool }

const pillar = Obstacle { center: Vec.zero(), radius: 20.0 }

test "smoke that's aimed a hundredth of a radius aside goes just where the air takes it" {
  air = Air { strength_unit: tau, breeze: vec2(50.0, 0.0), layout: Layout([pillar]) }
  motion = Motion(air, [], 0.02)
  var position = vec2(-200.0, each(0.2, -0.2, 3.0))
  for _ in 0..500 {
    expect carry_smoke(motion, [position]) == motion.carry([position])
    position = motion.carry([position])[0]
  }

  expect position.x > 100.0
}

test "a crosswind carries smoke freely across the front of a circle" {
  air = Air { strength_unit: tau, breeze: vec2(5.0, 0.0), layout: Layout([pillar]) }
  whirlpool = Whirlpool { position: vec2(-60.0, 0.0), strength: each(300, -300), radius: 5.0 }
  motion = Motion(air, [whirlpool], 0.02)
  starts = List.filled_by(21, i => vec2(-21.0, F64(i - 10) / 10.0))
  expect carry_smoke(motion, starts) == motion.carry(starts)
}
