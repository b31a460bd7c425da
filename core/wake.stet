// The eddies that obstacles shed, on one side and then the other.
import vectors { vec2 }
import ./flow { Air }
import ./obstacles { Obstacle, is_outside }
import ./plane { Rectangle, Vec }
import ./whirlpools { Whirlpool, Whirlpools, negative_total, positive_total }

// An obstacle, as its wind meets it.
data Profile {
  // Level with its rearmost point, and in the middle of its width.
  rear: Vec,
  half_width: F64,
  downwind: Vec,
}

fn Profile.new(circles: [Obstacle], downwind: Vec) -> Profile {
  // Measuring from one of the centers loses less to rounding. Here x is downwind.
  origin = circles[0].center
  var low = Vec.zero(), high = Vec.zero()
  for circle in circles {
    offset = circle.center - origin
    (center, reach) =
      (vec2(downwind.dot(offset), downwind.cross(offset)), vec2(circle.radius, circle.radius))
    (low, high) = (low.min(center - reach), high.max(center + reach))
  }

  Profile {
    rear: origin + vec2(high.x, (low.y + high.y) / 2.0).rotate(downwind),
    half_width: (high.y - low.y) / 2.0,
    downwind,
  }
}

// A negative eddy is born on the side that a positive turn from the wind leads to.
fn Profile.eddy(self, strength: Int) -> Whirlpool {
  offset = vec2(1.0, if strength < 0 { 0.5 } else { -0.5 }) * @half_width
  Whirlpool { position: @rear + offset.rotate(@downwind), strength, radius: @half_width / 2.0 }
}

// How far one obstacle has got with its shedding.
pub data Wake {
  // How far the wind has gone past it since an eddy was last due.
  passed: F64 = 0.0,
  // The strength of the eddy that will cancel the last one, or 0 if a new pair is next.
  owed: Int where it >= 0 = 0,
}

// An eddy is due each time that the wind has gone this many half widths.
const period = 5.0

// Lets the wind go some distance, and returns whether an eddy is due. No others are saved up.
fn Wake.pass(edit self, distance: F64, profile: Profile) -> Bool {
  claim @owed == old @owed

  @passed += distance
  if @passed < period * profile.half_width { return false }
  @passed = @passed.floor_mod(period * profile.half_width)
  true
}

// Returns the strength of the next eddy, and passes the turn on. If it can't be shed, that's 0, and
// it keeps its turn. A new pair would have the strength `size`, once that's rounded.
fn Wake.take_turn(edit self, size: F64, pools: Whirlpools) -> Int {
  // The first of a pair is negative, and the next to be shed is just its opposite.
  claim if old @owed == 0 { result <= 0 } else { result == old @owed or result == 0 }
  claim @owed == old @owed - result

  strength = if @owed > 0 { @owed } else { -(size.round().to_int(0) else return 0) }
  if not pools.has_room_for(strength) { return 0 }
  @owed -= strength
  strength
}

// There's a wake for each circle, in the caller's order. A shape uses its first circle's. The list
// goes on past the circles, as far as the last empty place that still owes an eddy.
pub type Wakes { pub readonly list: List<Wake> = [] }

pub fn Wakes.new() -> Wakes { Wakes {} }

pub spec fn Wakes.owed(self) -> Int { @list.sum(wake => wake.owed) }

pub spec fn Wakes.at(self, place: Int) -> Wake { @list.get(place) else Wake {} }

// Whether every place owes what it did, and only those past the circles have lost their count.
pub spec fn Wakes.carry_on_from(self, before: Wakes, circles: Int) -> Bool {
  @list.size >= circles and every place: Int {
    @at(place).owed == before.at(place).owed
      and identical(@at(place).passed, if place < circles { before.at(place).passed } else { 0.0 })
  }
}

// Makes room for a new list of circles. Each carries on from the one that had its place. A place
// that's left empty forgets the wind that has passed, but not the eddy that it owes.
pub fn Wakes.resize(edit self, count: Size) {
  claim @carry_on_from(old self, count) and @owed() == (old self).owed()

  @list.grow_to(count, Wake {})
  while @list.size > count and @list[@list.size - 1].owed == 0 { _ = @list.pop() }
  for place in count..@list.size { @list[place].passed = 0.0 }
}

// Adds the eddies that are due after some more seconds, and returns them. The air is as it is by
// then, and `setting` is the scene's `wake`.
pub fn Wakes.shed(
  edit self,
  setting: F64,
  air: Air,
  seconds: F64,
  edit pools: Whirlpools,
  smoke: Rectangle?,
) -> ProofOnly<List<Whirlpool>> {
  claim positive_total(pools.list()) == positive_total(old pools.list()) + positive_total(result)
  claim negative_total(pools.list()) == negative_total(old pools.list()) + negative_total(result)
  claim positive_total(result) + negative_total(result) == (old self).owed() - @owed()
  claim every whirlpool in pools.list() { is_outside(air.layout.obstacles, whirlpool.position) }

  spec var eddies = List<Whirlpool>()
  for body in air.layout.bodies {
    circles = body.map(place => air.layout.obstacles[place])
    wind = air.wind(circles[0])
    profile = Profile(circles, wind.normalize() else continue)
    if not @list[body[0]].pass(wind.length() * seconds, profile) { continue }

    size = 4.0 * setting * wind.length() * profile.half_width / air.strength_unit
    eddy = profile.eddy(@list[body[0]].take_turn(size, pools))
    pools.add(eddy, smoke)
    spec eddies = eddies + [eddy]
  }

  pools.move_out_of(air.layout.obstacles)
  proof_only(eddies)
}
