// Moves lines of smoke through a flat field of whirlpools that carry one another along.
//
// Times are in seconds. Lengths are in any unit, and the defaults suit pixels.

pub module

import ./core/flow { Air, Flow }
import ./core/layout { Layout }
import ./core/lines { are_outside, id_number, source_id, specks_per_ink, total_specks }
import ./core/motion { Motion, longest_accurate_seconds }
import ./core/obstacles { is_outside }
import ./core/plane { is_amount, is_in_range, is_size }
import ./core/smoke { Smoke, Trim, point_count, speck_count }
import ./core/sources { specks_given }
import ./core/wake { Wakes }
import ./core/whirlpools { Whirlpools, negative_total, positive_total, strengths, totals_fit }

pub type Obstacle = obstacles.Obstacle
pub type Point = smoke.Point
pub type Ribbon = smoke.Ribbon
pub type Source = sources.Source
pub type SourceId = lines.SourceId
pub type Specks = lines.Specks
pub type Vec = plane.Vec
pub type Whirlpool = whirlpools.Whirlpool

pub data Settings {
  // The faintest segments are dropped to keep the ribbons to this many points in all.
  max_points: Int = 10_000,
  // Whirlpools are merged to keep them to this many.
  max_whirlpools: Int = 200,
  // A segment of smoke is split when it grows longer than this, give or take a thousandth.
  spacing: F64 = 4.0,
  // Smoke fades evenly with age, and is gone after this many seconds. It may be infinite.
  lifetime: F64 = 15.0,
  // The circulation of a whirlpool of strength 1. Well outside its radius, a whirlpool moves the
  // air at strength * strength_unit / (2 * pi * distance).
  strength_unit: F64 = 1.0,
  // A step is cut into substeps of at most this many seconds.
  longest_substep: F64 = 0.02,
  // A fast whirlpool or a small obstacle needs shorter ones. This limits what that can cost.
  shortest_substep: F64 = 0.002,
  // How strong the eddies are that obstacles shed, from 0, for none, to 1,000. At 1, smoke curls.
  wake: F64 = 0.0,
  // Every whirlpool's strength halves in this many seconds, until it's gone.
  half_life: F64 = F64.infinity(),
}

// A call that fails changes nothing.
pub table Problem    | message: Str {
  bad_max_points     | "max_points must be from 0 to 2^56"
  bad_max_whirlpools | "max_whirlpools must be at least 2, one for each spin"
  bad_spacing        | "spacing must be from 1e-9 to 1e9"
  bad_lifetime       | "lifetime must be more than 0"
  bad_strength_unit  | "strength_unit must be from 1e-9 to 1e9"
  bad_substep        | "a substep must be from 1e-9 to 1e9 seconds, and the shortest at most the longest"
  bad_position       | "a position must be within 1e9 of 0 on each axis"
  bad_radius         | "a radius must be from 1e-9 to 1e9"
  bad_breeze         | "the breeze must be within 1e9 of 0 on each axis"
  bad_ink            | "ink must be from 0 to 1e9, in a line, or a source's second or longest substep"
  bad_seconds        | "a step must be from 0 to 1e9 seconds"
  too_strong         | "the whirlpools of one spin would add up to more than an Int holds"
  unknown_source     | "the scene has no such source"
  bad_velocity       | "an obstacle's velocity must be within 1e9 of 0 on each axis"
  bad_wake           | "wake must be from 0 to 1,000"
  bad_half_life      | "half_life must be more than 0"
  bad_path           | "a path must have two different positions"
}

Problem is Shown {
  fn text(self) -> Text { @message }
}

fn Settings.check(self) fails Problem {
  if Size.of(@max_points) is none { fail :bad_max_points }
  if not (@lifetime > 0.0) { fail :bad_lifetime }
  if @max_whirlpools < 2 { fail :bad_max_whirlpools }
  if not is_size(@spacing) { fail :bad_spacing }
  if not is_size(@strength_unit) { fail :bad_strength_unit }
  if not is_size(@shortest_substep) or not is_size(@longest_substep) { fail :bad_substep }
  if @shortest_substep > @longest_substep { fail :bad_substep }
  if not (0.0 <= @wake <= 1000.0) { fail :bad_wake }
  if not (@half_life > 0.0) { fail :bad_half_life }
}

// What a caller may give. The claims use these, and not the tests that the code makes, so that a
// slip in one of those is caught. Each is false for a NaN.
spec fn is_valid_vector(vector: Vec) -> Bool { -1e9 <= vector.x <= 1e9 and -1e9 <= vector.y <= 1e9 }

spec fn is_valid_size(size: F64) -> Bool { 1e-9 <= size <= 1e9 }

spec fn are_valid_settings(settings: Settings) -> Bool {
  0 <= settings.max_points <= (1 << 56)
    and settings.max_whirlpools >= 2
    and settings.lifetime > 0.0
    and is_valid_size(settings.spacing)
    and is_valid_size(settings.strength_unit)
    and 1e-9 <= settings.shortest_substep <= settings.longest_substep <= 1e9
    and 0.0 <= settings.wake <= 1000.0
    and settings.half_life > 0.0
}

spec fn Settings.keeps_strengths(self) -> Bool { @wake == 0.0 and @half_life == F64.infinity() }

spec fn is_valid_source(source: Source, settings: Settings) -> Bool {
  is_valid_vector(source.position)
    and 0.0 <= source.ink_per_second <= 1e9
    and 0.0 <= source.ink_per_second * settings.longest_substep <= 1e9
}

spec fn is_valid_path(path: [Vec]) -> Bool {
  (every position in path { is_valid_vector(position) })
    and any position in path { position != path[0] }
}

// Whether this id now has this source, or has none, and every other id has what it had.
spec fn is_only_change(
  before: Map<SourceId, Source>,
  after: Map<SourceId, Source>,
  id: SourceId,
  source: Source?,
) -> Bool {
  identical(after.get(id), source) and every other: SourceId {
    other == id or identical(after.get(other), before.get(other))
  }
}

pub type Scene {
  pub readonly settings: Settings,
  air: Air,
  pools: Whirlpools,
  smoke: Smoke,
  wakes: Wakes,
  sources: Map<SourceId, Source> = Map(),
  ids_given: Int = 0,
}
  claim @smoke.budget == @settings.max_points and @pools.budget == @settings.max_whirlpools
  claim identical(@smoke.spacing, @settings.spacing)
    and identical(@smoke.lifetime, @settings.lifetime)
  claim every id: SourceId {
    if @sources.has(id) { id_number(id) < @ids_given }
  }
  claim are_outside(@air.layout.obstacles, @smoke.nodes)
  claim every whirlpool in @pools.list() { is_outside(@air.layout.obstacles, whirlpool.position) }
  claim every pub method {
    if fails { identical(self, old self) }
  }
  claim every pub method {
    identical(@settings, old @settings) and @ids_given >= old @ids_given
  }
  // Only a step or a new line changes the ink.
  claim every pub method except [step, add_line] {
    total_specks(@smoke.nodes) == total_specks(old @smoke.nodes)
  }
  claim every pub method except [step, set_obstacles, add_line] { identical(@smoke, old @smoke) }
  claim every pub method except [step, set_obstacles] { identical(@wakes, old @wakes) }
  // Only a step, or adding or removing whirlpools, changes a strength.
  claim every pub method except [add_whirlpool, retain_whirlpools, step] {
    strengths(@pools.list()) == strengths(old @pools.list())
  }
  // An eddy that's owed is only ever paid, by a step, and never forgotten.
  claim every pub method except [step] { @wakes.owed() == (old @wakes).owed() }
  claim every pub method except [set_obstacles, step] { identical(@air.layout, old @air.layout) }
  claim every pub method except [set_breeze] { identical(@air.breeze, old @air.breeze) }
  claim every pub method except [add_source, set_source, remove_source] {
    identical(@sources, old @sources)
  }

// Whether this id is above all that were given before, and below all that will be.
spec fn Scene.is_new_id(self, before: Scene, id: SourceId) -> Bool {
  before.ids_given <= id_number(id) < @ids_given
}

// Makes a scene of still, clear air.
pub fn Scene.new(settings: Settings = Settings {}) -> Scene fails Problem {
  claim succeeds == are_valid_settings(settings)
  claim if succeeds { identical(result.settings, settings) }

  settings.check()
  Scene {
    settings,
    air: Air { strength_unit: settings.strength_unit },
    pools: Whirlpools(settings.max_whirlpools),
    smoke: Smoke(settings.max_points, settings.spacing, settings.lifetime),
    wakes: Wakes(),
  }
}

// Sets the velocity that the air has far from any whirlpool or obstacle.
pub fn Scene.set_breeze(edit self, velocity: Vec) fails Problem {
  claim succeeds == is_valid_vector(velocity)
  claim if succeeds { identical(@air.breeze, velocity) }

  if not is_in_range(velocity) { fail :bad_breeze }
  @air.breeze = velocity
}

// Replaces all the obstacles, and pushes aside any smoke and whirlpools that the new ones cover.
// Each circle goes on shedding where the one that had its place in the list left off. A place
// remembers the eddy that it owes, even while the list is too short to have it.
pub fn Scene.set_obstacles(edit self, circles: [Obstacle]) fails Problem {
  claim succeeds == every circle in circles {
    is_valid_vector(circle.center)
      and is_valid_size(circle.radius)
      and is_valid_vector(circle.velocity)
  }

  claim if succeeds { identical(@air.layout.obstacles, circles) }
  claim if succeeds { @smoke.is_pushed_from(old @smoke.nodes, circles) }
  claim if succeeds { @pools.are_pushed_from(old @pools.list(), circles) }
  claim if succeeds { @wakes.carry_on_from(old @wakes, circles.size) }

  if not circles.all(circle => is_in_range(circle.center)) { fail :bad_position }
  if not circles.all(circle => is_size(circle.radius)) { fail :bad_radius }
  if not circles.all(circle => is_in_range(circle.velocity)) { fail :bad_velocity }
  @air.layout = Layout(circles, @air.layout.shapes)
  @wakes.resize(circles.size)
  @smoke.move_out_of(circles)
  @pools.move_out_of(circles)
}

// Returns the obstacles where they are now, in the order that they were given.
pub fn Scene.obstacles(self) -> [Obstacle] {
  claim identical(result, @air.layout.obstacles)

  @air.layout.obstacles
}

// Adds a source of smoke. Its id is on each of its ribbons, so that they can have their own color.
pub fn Scene.add_source(edit self, source: Source) -> SourceId fails Problem {
  claim succeeds == is_valid_source(source, @settings)
  claim if succeeds {
    @is_new_id(old self, result) and not (old @sources).has(result)
  }

  claim if succeeds { is_only_change(old @sources, @sources, result, source) }

  @check_source(source)
  id = source_id(@ids_given)
  @ids_given += 1
  @sources[id] = source
  id
}

// Moves a source, or turns it up or down. If it's on, it travels to the new position at an even
// speed, through the next step that takes any time.
pub fn Scene.set_source(edit self, id: SourceId, source: Source) fails Problem {
  claim succeeds == ((old @sources).has(id) and is_valid_source(source, @settings))
  claim if succeeds { is_only_change(old @sources, @sources, id, source) }

  if not @sources.has(id) { fail :unknown_source }
  @check_source(source)
  @sources[id] = source
}

// Removes a source. Its smoke drifts on.
pub fn Scene.remove_source(edit self, id: SourceId) fails Problem {
  claim succeeds == (old @sources).has(id)
  claim if succeeds { is_only_change(old @sources, @sources, id, none) }

  _ = @sources.swap_remove(id) else fail :unknown_source
}

fn Scene.check_source(self, source: Source) fails Problem {
  if not is_in_range(source.position) { fail :bad_position }
  if not is_amount(source.ink_per_second) { fail :bad_ink }
  if not is_amount(source.ink_per_second * @settings.longest_substep) { fail :bad_ink }
}

// Lays a line of fresh smoke along a path, with this much ink spread evenly over its length. It
// takes no time. Returns a new id, which is on each of the line's ribbons, but is no source's.
pub fn Scene.add_line(edit self, path: [Vec], ink: F64) -> ignorable SourceId fails Problem {
  spec rounded = (ink * 1e9).round().to_int(0) else 0

  claim succeeds == (is_valid_path(path) and 0.0 <= ink <= 1e9)
  claim if succeeds { @is_new_id(old self, result) and not @sources.has(result) }
  claim if rounded == 0 { identical(@smoke, old @smoke) }
  claim if succeeds and rounded > 0 {
    last Smoke.lay returned trim
      and @smoke.is_laid_after(old @smoke.nodes, trim, path, rounded, result)
  }

  // It takes no time, so nothing else changes.
  claim identical(self, Scene { ..old self, smoke: @smoke, ids_given: @ids_given })

  if not path.all(is_in_range) { fail :bad_position }
  if not is_amount(ink) { fail :bad_ink }
  if path.all(position => position == path[0]) { fail :bad_path }

  id = source_id(@ids_given)
  @ids_given += 1
  specks = (ink * specks_per_ink).round().to_int(0) else panic("the ink is at most 1e9")
  if specks > 0 { _ = @smoke.lay(path, specks, id, @air.layout.obstacles) }
  id
}

pub fn Scene.whirlpools(self) -> [Whirlpool] {
  claim result.size <= @settings.max_whirlpools and identical(result, @pools.list())

  @pools.list()
}

// Adds a whirlpool. If that goes over the budget, two that spin the same way are merged.
pub fn Scene.add_whirlpool(edit self, whirlpool: Whirlpool) fails Problem {
  spec added = if succeeds { whirlpool.strength } else { 0 }

  claim positive_total(@whirlpools()) == positive_total((old self).whirlpools()) + max(added, 0)
  claim negative_total(@whirlpools()) == negative_total((old self).whirlpools()) + min(added, 0)

  // None is merged while there's room, and then only one pair is.
  claim if added != 0 {
    @whirlpools().size == min((old self).whirlpools().size + 1, @settings.max_whirlpools)
  }

  claim if added != 0 and (old self).whirlpools().size < @settings.max_whirlpools {
    @pools.are_pushed_from((old self).whirlpools() + [whirlpool], @air.layout.obstacles)
  }

  claim succeeds
    == (is_valid_vector(whirlpool.position)
      and is_valid_size(whirlpool.radius)
      and totals_fit((old self).whirlpools(), whirlpool.strength))

  if not is_in_range(whirlpool.position) { fail :bad_position }
  if not is_size(whirlpool.radius) { fail :bad_radius }
  if not @pools.has_room_for(whirlpool.strength) { fail :too_strong }
  @pools.add(whirlpool, @smoke.extent())
  @pools.move_out_of(@air.layout.obstacles)
}

// Removes the whirlpools for which `keep` returns false, such as those that have left the picture.
pub fn Scene.retain_whirlpools(edit self, keep: fn(Whirlpool) -> Bool) {
  claim identical(@whirlpools(), (old self).whirlpools().filter(keep))

  @pools.retain(keep)
}

// Moves everything on by some seconds, and returns the smoke. The work is in proportion to the
// time.
pub fn Scene.step(edit self, seconds: F64) -> ignorable List<Ribbon> fails Problem {
  claim fails == not (0.0 <= seconds <= 1e9)
  claim if succeeds { point_count(result) <= @settings.max_points }
  claim if succeeds {
    @smoke.is_shown_by(result) and speck_count(result) == total_specks(@smoke.nodes)
  }

  claim if @settings.keeps_strengths() {
    strengths(@whirlpools()) == strengths((old self).whirlpools())
  }

  // Each spin's total changes only by shedding and dying away.
  claim if succeeds {
    last Scene.take_substeps returned log and @is_stirred_from(old self, log.eddies)
  }

  // Only the obstacles' centers change, and if none has a velocity, nothing about them does.
  claim @air.layout.has_traveled_from(old @air.layout)

  // All ink is accounted for, and only the faintest segments go, to meet the budget.
  claim if succeeds {
    last Scene.take_substeps returned log
      and log.trims.size == (old self).substep_count(seconds)
      and @smoke.comes_from(
        old @smoke.nodes,
        log.trims,
        specks_given(@sources, seconds / F64(log.trims.size)),
      )
  }

  if not is_amount(seconds) { fail :bad_seconds }

  count = @substep_count(seconds)
  _ = @take_substeps(count, seconds / F64(count))
  @smoke.ribbons()
}

fn Scene.substep_count(self, seconds: F64) -> Int {
  claim result >= 0

  accurate = longest_accurate_seconds(@air, @pools.list())
  longest = accurate.clamp(@settings.shortest_substep, @settings.longest_substep)
  (seconds / longest).ceil().to_int(0) else panic("the ranges allow at most 1e18 substeps")
}

// What happened in a step. Only proofs have this.
spec data StepLog { trims: List<Trim>, eddies: List<Whirlpool> }

// Whether each spin's total has gained just these eddies, and has lost nothing unless whirlpools
// die away. The eddies cancel, apart from those whose opposites were owed before, or are now.
spec fn Scene.is_stirred_from(self, before: Scene, eddies: [Whirlpool]) -> Bool {
  positive_lost =
    positive_total(before.pools.list()) + positive_total(eddies) - positive_total(@pools.list())
  negative_lost =
    negative_total(before.pools.list()) + negative_total(eddies) - negative_total(@pools.list())
  negative_lost <= 0 <= positive_lost
    and (if @settings.half_life == F64.infinity() { positive_lost == 0 and negative_lost == 0 })
    and (if @settings.wake == 0.0 { eddies.is_empty() })
    and positive_total(eddies) + negative_total(eddies) == before.wakes.owed() - @wakes.owed()
}

fn Scene.take_substeps(edit self, count: Int, seconds: F64) -> ProofOnly<StepLog> {
  claim result.trims.size == max(count, 0)
  claim @smoke.comes_from(old @smoke.nodes, result.trims, specks_given(@sources, seconds))
  claim @is_stirred_from(old self, result.eddies)
  claim @air.layout.has_traveled_from(old @air.layout) and identical(@air.breeze, old @air.breeze)
  claim if @settings.keeps_strengths() { strengths(@pools.list()) == strengths(old @pools.list()) }

  spec var trims = List<Trim>()
  spec var eddies = List<Whirlpool>()
  for done in 0..count {
    invariant trims.size == done

    // Each substep's account of the ink adds to those before it.
    invariant @smoke.comes_from(old @smoke.nodes, trims, specks_given(@sources, seconds))

    invariant @is_stirred_from(old self, eddies)
    invariant if @settings.keeps_strengths() {
      strengths(@pools.list()) == strengths(old @pools.list())
    }

    invariant @air.layout.has_traveled_from(old @air.layout)
    invariant every whirlpool in @pools.list() {
      is_outside(@air.layout.obstacles, whirlpool.position)
    }

    motion = Motion(@air, @pools.list(), seconds)
    @air = motion.at_end
    @pools.move_to(motion.carry(@pools.positions()))
    trim = @smoke.advance(motion, @sources, count - done)
    spec trims = trims + [trim]

    // An eddy is born at the very end, so it has its full strength.
    if @settings.half_life.is_finite() { @pools.weaken((-seconds / @settings.half_life).exp2()) }
    if @settings.wake > 0.0 {
      born = @wakes.shed(@settings.wake, @air, seconds, edit @pools, @smoke.extent())
      spec eddies = eddies + born
    }
  }

  proof_only(StepLog { trims, eddies })
}

// Returns the air's velocity at a position, as for moving a leaf or a spark.
pub fn Scene.flow_at(self, position: Vec) -> Vec fails Problem {
  claim succeeds == is_valid_vector(position)

  @flow_at_each([position])[0]
}

// Does the same for many positions, and is much faster than asking for each by itself.
pub fn Scene.flow_at_each(self, positions: [Vec]) -> List<Vec> fails Problem {
  claim succeeds == every position in positions { is_valid_vector(position) }

  if not positions.all(is_in_range) { fail :bad_position }
  Flow(@air, @pools.list()).velocities(positions)
}
