// How a saucer flies, and how it stands on its two sprung legs.
import shading { Vec2, direction, sign, vec2 }
import ../rules/ground
import ../rules/landing { Foot, Stance }
import ./gas { Gas }
import ./lot { Lot, tick }
import ./spray { gravity }

// `radius` is half the hull's width, and `exhaust` is the gas that it blows out in a step to hover.
// `power` is its acceleration at full thrust, and its legs break at `breaking_speed`.
pub table Model | title: Str | radius: F32 | exhaust: F32 | power: F32 | breaking_speed: F32 {
  scooter       | "scooter"  | 1.6         | 0.85         | 5.6        | 4.6
  runabout      | "runabout" | 2.1         | 1.2          | 5.0        | 4.2
  camper        | "camper"   | 2.5         | 1.55         | 4.6        | 3.8
  hauler        | "hauler"   | 2.9         | 2.1          | 4.2        | 3.4
}

// How far a leg can be squeezed, in meters.
const leg_travel: F32 = 0.55

// On a slope, one leg lengthens and the other shortens, by up to this share of the hull's radius.
const leveling_range: F32 = 0.2
const leveling_speed: F32 = 1.5

const leg_stiffness: F32 = 9
const hull_stiffness: F32 = 60
const side_power: F32 = 3.4

// A foot is kept this far from a boulder's side, so that rounding can't leave it inside.
const rounding_room: F32 = 0.0001

// Under a ceiling, a ship climbs by at most this share of its headroom in a second. Any faster, and
// it would outrun the camera in a wide window.
const headroom_rate: F32 = 0.45

// `thrust` runs from 0 to 1, and `steer` from -1, which is left, to 1.
pub data Command { thrust: F32 = 0, steer: F32 = 0 }

// `angle` is counterclockwise from upright. `strain` is the most that the legs have borne, and they
// break when it reaches 1. `leveling` is how much shorter than usual the right leg is.
pub data Ship {
  model: Model,
  at: Vec2,
  velocity: Vec2 = Vec2.zero(),
  angle: F32 = 0,
  spin: F32 = 0,
  throttle: F32 = 0,
  strain: F32 = 0,
  leveling: F32 = 0,
}

// The left side and the right, as the sign of x.
pub const sides: [F32; 2] = [-1, 1]

// ## Its shape

// Where a point of the ship is, given its place from the hull's center when the ship is upright.
pub fn Ship.place_of(self, point: Vec2) -> Vec2 { @at + point.rotate(direction(@angle)) }

pub fn Ship.nozzle(self) -> Vec2 { @place_of(vec2(0, -0.36 * @model.radius)) }

// How far the hull's center is above its feet, when there's no weight on them.
pub fn Model.stature(self) -> F32 { 0.3 * @radius + 0.85 }

fn Model.half_stance(self) -> F32 { 0.78 * @radius }

// How much higher the right foot would be than the left, if a ship of this model stood at x.
pub fn Model.unevenness_at(self, x: F32, lot: Lot) -> F32 {
  lot.surface(x + @half_stance()) - lot.surface(x - @half_stance())
}

pub fn Ship.unloaded_foot(self, side: F32) -> Vec2 {
  @place_of(vec2(side * @model.half_stance(), side * @leveling - @model.stature()))
}

// The ground pushes a foot up, as far as its leg can be squeezed.
pub fn Ship.foot(self, side: F32, lot: Lot) -> Vec2 {
  spec tip = @unloaded_foot(side)
  claim identical(result.x, tip.x)
  claim if result.y.is_finite() { tip.y <= result.y <= tip.y + 0.55 }

  // `clamp` would ignore a limit that's NaN, and so put a lost ship's feet on the ground.
  free = @unloaded_foot(side)
  vec2(free.x, min(max(lot.surface(free.x), free.y), free.y + leg_travel))
}

// How far the nearer foot is from the surface.
pub fn Ship.clearance(self, lot: Lot) -> F32 {
  (left, right) = (@foot(-1, lot), @foot(1, lot))
  max(min(left.y - lot.surface(left.x), right.y - lot.surface(right.x)), 0)
}

// Each foot is more than this far above whatever is under it.
pub spec fn Ship.has_feet_above(self, height: F32, lot: Lot) -> Bool {
  (left, right) = (@foot(-1, lot), @foot(1, lot))
  left.y - lot.surface(left.x) > height and right.y - lot.surface(right.x) > height
}

// The points that stand for the hull when it hits something: its rim, its belly and its dome.
pub fn Ship.outline(self) -> [Vec2; 6] {
  radius = @model.radius
  [
    @place_of(vec2(-radius, 0)),
    @place_of(vec2(radius, 0)),
    @place_of(vec2(-0.45, -0.22) * radius),
    @place_of(vec2(0.45, -0.22) * radius),
    @place_of(vec2(0, -0.3 * radius)),
    @place_of(vec2(0, 0.6 * radius)),
  ]
}

// Whether a point is on the ship as it's drawn, from its dome to its feet, or just beside it.
pub fn Ship.covers(self, point: Vec2) -> Bool {
  local = (point - @at).rotate(direction(-@angle)) / (vec2(@model.radius, @model.stature()) + 0.3)
  if local.y > 0 { local.length() <= 1 } else { local.x.abs() <= 1 and local.y >= -1 }
}

// The way out of the hull from a point inside it, which is longer the deeper the point is.
pub fn Ship.way_out(self, point: Vec2) -> Vec2? {
  if (point - @at).length_squared() > @model.radius * @model.radius { return none }
  local = (point - @at).rotate(direction(-@angle))
  half_size = vec2(1, if local.y > 0 { 0.45 } else { 0.28 }) * @model.radius
  depth = 1 - (local / half_size).length()
  if depth <= 0 { return none }
  normal = (local / (half_size * half_size)).normalize() else vec2(0, 1)
  normal.rotate(direction(@angle)) * (depth * half_size.y)
}

// How fast two hulls are closing, square on to the surface where they touch. It's 0 if they're
// apart, or parting.
pub fn Ship.blow_speed(self, other: Ship) -> F32 { max(@speed_into(other), other.speed_into(self)) }

fn Ship.speed_into(self, other: Ship) -> F32 {
  var fastest: F32 = 0
  for point in @outline() {
    way_out = other.way_out(point) else continue
    closing = other.velocity_at(point) - @velocity_at(point)
    fastest = max(fastest, closing.dot(way_out.normalize_or_zero()))
  }

  fastest
}

fn Ship.velocity_at(self, point: Vec2) -> Vec2 { @velocity + (point - @at).perpendicular() * @spin }

// ## Its state

pub fn Ship.is_broken(self) -> Bool { @strain >= 1 }

pub fn Ship.is_overturned(self) -> Bool { @angle.cos() < 0.4 }

// It's whole and upright, with one foot on the ground and the other on it or nearly. That's looser
// than a landing, since a ship that's settling may lift a foot a little, many times a second.
pub fn Ship.is_down(self, lot: Lot) -> Bool {
  // Legs break in the step after their feet have reached the ground.
  is_crashing = -@velocity.y >= @model.breaking_speed
  if is_crashing or @is_broken() or @is_overturned() { return false }
  (left, right) = (@foot(-1, lot), @foot(1, lot))
  (left_gap, right_gap) = (left.y - lot.surface(left.x), right.y - lot.surface(right.x))
  min(left_gap, right_gap) <= 0.02 and max(left_gap, right_gap) <= 0.1
}

pub fn Ship.stance(self, lot: Lot) -> Stance {
  claim result.is_still == @is_at_rest()

  // Whatever this reports, a ship is never judged to stand unless it really does.
  claim if landing.is_standing(result, lot.soil, lot.boulders) { @is_on_its_feet(lot) }

  Stance {
    left: @footing(-1, lot),
    right: @footing(1, lot),
    is_still: @throttle < 0.02 and @velocity.length() < 0.3 and @spin.abs() < 0.15,
  }
}

fn Ship.footing(self, side: F32, lot: Lot) -> Foot? {
  claim if result is some(foot) and landing.is_resting(foot, lot.soil, lot.boulders) {
    @is_leg_on_surface(side, lot)
  }

  if @is_broken() or @is_overturned() { return none }
  at = @foot(side, lot)
  height_mm = try to_millimeters(at.y)
  foot = Foot { column: try ground.column_at(at.x), height_mm }

  spec surface_mm = landing.surface_mm(lot.soil, lot.boulders, foot.column)
  proof rounding_keeps_reach(@unloaded_foot(side).y, at.y, height_mm, surface_mm)
  foot
}

fn to_millimeters(height: F32) -> Int? {
  claim (result is not none) == (0 <= height <= 999)
  claim if result is some(mm) {
    0 <= mm <= 1_000_000 and (F64(mm) - F64(height) * 1000).abs() <= 1.5
  }

  if not (0 <= height <= 999) { return none }
  rounded = (height * 1000).round()
  prove (F64(rounded) - F64(height) * 1000).abs() <= 1.5
  prove if rounded.to_int(0, 1_000_000) is some(mm) { F64(mm) == F64(rounded) }
  rounded.to_int(0, 1_000_000)
}

proof fn rounding_keeps_reach(tip: F32, foot: F32, foot_mm: Int, surface_mm: Int) {
  require 0 <= foot <= 1000 and tip <= foot <= tip + 0.55
  require 0 <= foot_mm <= 1_000_000 and (F64(foot_mm) - F64(foot) * 1000).abs() <= 1.5
  claim if (surface_mm - foot_mm).abs() <= 10 { is_in_reach(tip, surface_mm) }

  prove -1 <= tip <= 1000

  if (surface_mm - foot_mm).abs() <= 10 { prove -10 <= surface_mm <= 1_000_010 }
}

// ## What a landing asks of it
// These have their own numbers, and don't use `stance` or `foot`, so that a slip in those shows.

// The ship is whole and the right way up, and each leg ends on the surface.
pub spec fn Ship.is_on_its_feet(self, lot: Lot) -> Bool {
  not (@strain >= 1 or @angle.cos() < 0.4)
    and @is_leg_on_surface(-1, lot)
    and @is_leg_on_surface(1, lot)
}

spec fn Ship.is_leg_on_surface(self, side: F32, lot: Lot) -> Bool {
  tip = @unloaded_foot(side)
  ground.column_at(tip.x) is some(column)
    and is_in_reach(tip.y, landing.surface_mm(lot.soil, lot.boulders, column))
}

// The surface is no lower than the leg's tip, and no higher than the 550 mm that it can be
// squeezed. The slack is a landing's 10 mm, and 2 mm for rounding.
spec fn is_in_reach(tip: F32, surface_mm: Int) -> Bool {
  -12 <= F64(surface_mm) - F64(tip) * 1000 <= 550 + 12
}

// Its engine is off, and it's neither sliding nor spinning.
pub spec fn Ship.is_at_rest(self) -> Bool {
  @throttle < 0.02 and @velocity.length() < 0.3 and @spin.abs() < 0.15
}

// ## Moving

pub fn Ship.step(edit self, command: Command, lot: Lot, ceiling: F32? = none) {
  before = copy self
  obeyed = if @is_broken() { Command {} } else { command }
  @ease_throttle(obeyed.thrust)
  @velocity += (direction(@angle).perpendicular() * (@throttle * @model.power) - vec2(0, gravity))
    * tick
  is_flying = @clearance(lot) > 0.02 or @throttle > 0.1
  if is_flying and not @is_broken() { @steer(obeyed.steer) }
  @level_legs(lot)
  for side in sides { @stand_on_leg(side, lot) }
  for point in @outline() {
    @press_on(point, lot.surface(point.x) - point.y, hull_stiffness)
  }

  if ceiling is some(height) { @brake_under(height) }
  @at += @velocity * tick
  @angle += @spin * tick
  @stay_over_map()
  if not @is_broken() { @stop_at_boulders(before, lot) }
}

// An engine never stops dead, so it's still there to blame for what its last gas blows loose.
fn Ship.ease_throttle(edit self, thrust: F32) { @throttle += (thrust - @throttle) * (9 * tick) }

// Small jets push the ship sideways, lean it into the turn, and slow its drift.
fn Ship.steer(edit self, steer: F32) {
  @velocity.x += (steer * side_power - @velocity.x * 0.45) * tick
  @spin += ((-0.24 * steer - @angle).sin() * 9 - @spin * 5) * tick
}

fn Ship.level_legs(edit self, lot: Lot) {
  range = leveling_range * @model.radius
  unevenness = @level_ground(1, lot) - @level_ground(-1, lot)
  wanted = if @clearance(lot) < 3 { unevenness / 2 } else { 0 }
  @leveling += (wanted.clamp(-range, range) - @leveling) * (leveling_speed * tick)
}

// The height that a foot would stand at if the ship were level, unless a boulder is in its way.
fn Ship.level_ground(self, side: F32, lot: Lot) -> F32 {
  (foot, x) = (@unloaded_foot(side), @at.x + side * @model.half_stance())
  lot.surface(if lot.is_walled(foot, x) { foot.x } else { x })
}

fn Ship.stand_on_leg(edit self, side: F32, lot: Lot) {
  foot = @unloaded_foot(side)
  squeeze = lot.surface(foot.x) - foot.y
  if squeeze <= 0 or @is_broken() { return }
  @bear_impact(-@velocity.y)
  @press_on(foot, min(squeeze, leg_travel), leg_stiffness)
  @press_on(foot, squeeze - leg_travel, hull_stiffness)
}

// Meeting the ground strains a ship, and so does meeting another hull.
pub fn Ship.bear_impact(edit self, speed: F32) {
  @strain = max(@strain, speed / @model.breaking_speed)
}

// The ground pushes back on a point that has sunk into it, like a damped spring, and grips it.
fn Ship.press_on(edit self, point: Vec2, depth: F32, stiffness: F32) {
  if depth <= 0 { return }
  moving = @velocity_at(point)
  support = max(min(depth, leg_travel) * stiffness - moving.y * stiffness.sqrt(), 0)
  grip = (-moving.x * 10).clamp(-support, support)
  @push(point, vec2(grip, support))
}

// Accelerates the ship for one step, by a force at this point.
pub fn Ship.push(edit self, point: Vec2, force: Vec2) {
  @velocity += force * tick
  @spin += (point - @at).cross(force) / (0.45 * @model.radius * @model.radius) * tick
}

// A ship that's above the ceiling, as a newcomer is, keeps sinking toward it.
fn Ship.brake_under(edit self, ceiling: F32) {
  @velocity.y = min(@velocity.y, (ceiling - @at.y) * headroom_rate)
}

fn Ship.stay_over_map(edit self) {
  inside = @at.x.clamp(@model.radius, ground.map_width - @model.radius)
  if inside != @at.x { (@at.x, @velocity.x) = (inside, 0) }
}

// A foot that this step took into a boulder's side is put back, and the ship with it.
fn Ship.stop_at_boulders(edit self, before: Ship, lot: Lot) {
  side = sides.first_where(side => @has_entered_boulder(side, before, lot)) else return
  overshoot = @unloaded_foot(side).x - before.unloaded_foot(side).x
  @at.x -= overshoot + sign(overshoot) * rounding_room
  if @velocity.x * overshoot > 0 { @velocity.x = 0 }

  // With a boulder against each foot, it can't turn either.
  if sides.any(other => @has_entered_boulder(other, before, lot)) {
    (@at.x, @angle, @leveling, @spin) = (before.at.x, before.angle, before.leveling, 0)
  }
}

fn Ship.has_entered_boulder(self, side: F32, before: Ship, lot: Lot) -> Bool {
  lot.is_walled(before.unloaded_foot(side), @unloaded_foot(side).x)
}

// How much gas it blows out in a step.
pub fn Ship.outflow(self) -> F32 { @model.exhaust * @throttle * @model.power / gravity }

// Blows out this step's exhaust, and puts the hull in the way of everyone's.
pub fn Ship.stir(self, edit exhaust: Gas) {
  for k in -5..=5 {
    exhaust.block(@place_of(vec2(F32(k) * 0.15, 0.1) * @model.radius))
  }

  down = -direction(@angle).perpendicular()

  // The gas starts inside the bell. Any lower, and a ship that's down would blow it into solid
  // cells.
  exhaust.blow(@nozzle() - down * 0.15, down, 0.36 * @model.radius, @outflow())
}

// A tow beam holds a wreck for a moment, and then rights it and lifts it away.
pub fn Ship.hoist(edit self, seconds_held: F32) {
  @velocity = vec2(0, max(seconds_held - 0.6, 0) * 3.5)
  @at += @velocity * tick
  @angle -= @angle.sin() * @velocity.y * (0.3 * tick)
  @spin = 0
  @ease_throttle(0)
}
