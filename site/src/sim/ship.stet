// A saucer, and how it flies. Its parts in ship/ have how it meets the ground and other ships.
import shading { Vec2, direction, sign, vec2 }
import ../rules/ground
import ../rules/landing { Foot, Stance }
import ./gas { Gas }
import ./lot { Lot, gravity, tick }

part ship/legs, ship/hull, ship/boulders, ship/stance

// `radius` is half the hull's width, and `exhaust` is the gas that it blows out in a step to hover.
// `power` is its acceleration at full thrust, and its legs break at `breaking_speed`.
pub table Model | title: Str | radius: F32 | exhaust: F32 | power: F32 | breaking_speed: F32 {
  scooter       | "scooter"  | 1.6         | 0.85         | 5.6        | 4.6
  runabout      | "runabout" | 2.1         | 1.2          | 5.0        | 4.2
  camper        | "camper"   | 2.5         | 1.55         | 4.6        | 3.8
  hauler        | "hauler"   | 2.9         | 2.1          | 4.2        | 3.4
}

const hull_stiffness: F32 = 60
const side_power: F32 = 3.4

// A throttle dies away slowly. The engine is on above the first of these, and quiet enough for a
// landing below the second.
const burning_throttle: F32 = 0.1
const quiet_throttle: F32 = 0.02

// Under a ceiling, a ship climbs by at most this share of its headroom in a second. Any faster, and
// it would outrun the camera in a wide window.
const headroom_rate: F32 = 0.45

// `thrust` runs from 0 to 1, and `steer` from -1, which is left, to 1.
pub data Command { thrust: F32 = 0, steer: F32 = 0 }

// `angle` is counterclockwise from upright. `strain` is the most that the legs have borne, and they
// break when it reaches 1. `leveling` is how much shorter than usual the right leg is.
pub data Ship {
  model: Model,
  at: Vec2,
  velocity: Vec2 = Vec2.zero(),
  angle: F32 = 0,
  spin: F32 = 0,
  throttle: F32 = 0,
  strain: F32 = 0,
  leveling: F32 = 0,
}

// The left side and the right, as the sign of x.
pub const sides: [F32; 2] = [-1, 1]

// Where a point of the ship is, given its place from the hull's center when the ship is upright.
pub fn Ship.place_of(self, point: Vec2) -> Vec2 { @at + point.rotate(direction(@angle)) }

pub fn Ship.nozzle(self) -> Vec2 { @place_of(vec2(0, -0.36 * @model.radius)) }

fn Ship.velocity_at(self, point: Vec2) -> Vec2 { @velocity + (point - @at).perpendicular() * @spin }

pub fn Ship.is_engine_on(self) -> Bool { @throttle > burning_throttle }

pub fn Ship.is_broken(self) -> Bool { @strain >= 1 }

pub fn Ship.is_overturned(self) -> Bool { @angle.cos() < 0.4 }

// ## Moving

pub fn Ship.step(edit self, command: Command, lot: Lot, ceiling: F32? = none) {
  before = copy self
  obeyed = if @is_broken() { Command {} } else { command }
  @ease_throttle(obeyed.thrust)
  @velocity += (direction(@angle).perpendicular() * (@throttle * @model.power) - vec2(0, gravity))
    * tick
  is_flying = @clearance(lot) > touching_gap or @is_engine_on()
  if is_flying and not @is_broken() { @steer(obeyed.steer) }
  @level_legs(lot)
  for side in sides { @stand_on_leg(side, lot) }
  for point in @outline() {
    @press_on(point, lot.surface(point.x) - point.y, hull_stiffness)
  }

  if ceiling is some(height) { @brake_under(height) }
  @at += @velocity * tick
  @angle += @spin * tick
  @stay_over_map()
  if not @is_broken() { @stop_at_boulders(before, lot) }
}

// An engine never stops dead, so it's still there to blame for what its last gas blows loose.
fn Ship.ease_throttle(edit self, thrust: F32) { @throttle += (thrust - @throttle) * (9 * tick) }

// Small jets push the ship sideways, lean it into the turn, and slow its drift.
fn Ship.steer(edit self, steer: F32) {
  @velocity.x += (steer * side_power - @velocity.x * 0.45) * tick
  @spin += ((-0.24 * steer - @angle).sin() * 9 - @spin * 5) * tick
}

// Meeting the ground strains a ship, and so does meeting another hull.
pub fn Ship.bear_impact(edit self, speed: F32) {
  @strain = max(@strain, speed / @model.breaking_speed)
}

// The ground pushes back on a point that has sunk into it, like a damped spring, and grips it.
fn Ship.press_on(edit self, point: Vec2, depth: F32, stiffness: F32) {
  if depth <= 0 { return }
  moving = @velocity_at(point)
  support = max(min(depth, leg_travel) * stiffness - moving.y * stiffness.sqrt(), 0)
  grip = (-moving.x * 10).clamp(-support, support)
  @push(point, vec2(grip, support))
}

// Accelerates the ship for one step, by a force at this point.
pub fn Ship.push(edit self, point: Vec2, force: Vec2) {
  @velocity += force * tick
  @spin += (point - @at).cross(force) / (0.45 * @model.radius * @model.radius) * tick
}

// A ship that's above the ceiling, as a newcomer is, keeps sinking toward it.
fn Ship.brake_under(edit self, ceiling: F32) {
  @velocity.y = min(@velocity.y, (ceiling - @at.y) * headroom_rate)
}

fn Ship.stay_over_map(edit self) {
  inside = @at.x.clamp(@model.radius, ground.map_width - @model.radius)
  if inside != @at.x { (@at.x, @velocity.x) = (inside, 0) }
}

// How much gas it blows out in a step.
pub fn Ship.outflow(self) -> F32 { @model.exhaust * @throttle * @model.power / gravity }

// Blows out this step's exhaust, and puts the hull in the way of everyone's.
pub fn Ship.stir(self, edit exhaust: Gas) {
  for k in -5..=5 {
    exhaust.block(@place_of(vec2(F32(k) * 0.15, 0.1) * @model.radius))
  }

  down = -direction(@angle).perpendicular()

  // The gas starts inside the bell. Any lower, and a ship that's down would blow it into solid
  // cells.
  exhaust.blow(@nozzle() - down * 0.15, down, 0.36 * @model.radius, @outflow())
}

// A tow beam holds a wreck for a moment, and then rights it and lifts it away.
pub fn Ship.hoist(edit self, seconds_held: F32) {
  @velocity = vec2(0, max(seconds_held - 0.6, 0) * 3.5)
  @at += @velocity * tick
  @angle -= @angle.sin() * @velocity.y * (0.3 * tick)
  @spin = 0
  @ease_throttle(0)
}
