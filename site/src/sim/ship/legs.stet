// How a ship stands on its two sprung legs.
part of ship

// How far a leg can be squeezed, in meters.
const leg_travel: F32 = 0.55

// On a slope, one leg lengthens and the other shortens, by up to this share of the hull's radius.
const leveling_range: F32 = 0.2
const leveling_speed: F32 = 1.5

const leg_stiffness: F32 = 9

// A foot is on the ground while it's within `touching_gap` of it, and nearly so within `near_gap`.
const touching_gap: F32 = 0.02
const near_gap: F32 = 0.1

// How far the hull's center is above its feet, when there's no weight on them.
pub fn Model.stature(self) -> F32 { 0.3 * @radius + 0.85 }

fn Model.half_stance(self) -> F32 { 0.78 * @radius }

// How much higher the right foot would be than the left, if a ship of this model stood at x.
pub fn Model.unevenness_at(self, x: F32, lot: Lot) -> F32 {
  lot.surface(x + @half_stance()) - lot.surface(x - @half_stance())
}

pub fn Ship.unloaded_foot(self, side: F32) -> Vec2 {
  @place_of(vec2(side * @model.half_stance(), side * @leveling - @model.stature()))
}

// The ground pushes a foot up, as far as its leg can be squeezed.
pub fn Ship.foot(self, side: F32, lot: Lot) -> Vec2 {
  spec tip = @unloaded_foot(side)
  claim identical(result.x, tip.x)
  claim if result.y.is_finite() { tip.y <= result.y <= tip.y + 0.55 }

  // `clamp` would ignore a limit that's NaN, and so put a lost ship's feet on the ground.
  free = @unloaded_foot(side)
  vec2(free.x, min(max(lot.surface(free.x), free.y), free.y + leg_travel))
}

// How far a foot is above the surface. It's negative if the leg has been squeezed past its travel.
pub fn Ship.foot_gap(self, side: F32, lot: Lot) -> F32 {
  foot = @foot(side, lot)
  foot.y - lot.surface(foot.x)
}

// How far the nearer foot is from the surface.
pub fn Ship.clearance(self, lot: Lot) -> F32 { max(min(@foot_gap(-1, lot), @foot_gap(1, lot)), 0) }

// Each foot is more than this far above whatever is under it. Claims use this, so it has its own
// sums.
pub spec fn Ship.has_feet_above(self, height: F32, lot: Lot) -> Bool {
  (left, right) = (@foot(-1, lot), @foot(1, lot))
  left.y - lot.surface(left.x) > height and right.y - lot.surface(right.x) > height
}

// It's whole and upright, with one foot on the ground and the other on it or nearly. That's looser
// than a landing, since a ship that's settling may lift a foot a little, many times a second.
pub fn Ship.is_down(self, lot: Lot) -> Bool {
  // Legs break in the step after their feet have reached the ground.
  is_crashing = -@velocity.y >= @model.breaking_speed
  if is_crashing or @is_broken() or @is_overturned() { return false }
  (left, right) = (@foot_gap(-1, lot), @foot_gap(1, lot))
  min(left, right) <= touching_gap and max(left, right) <= near_gap
}

fn Ship.level_legs(edit self, lot: Lot) {
  range = leveling_range * @model.radius
  unevenness = @level_ground(1, lot) - @level_ground(-1, lot)
  wanted = if @clearance(lot) < 3 { unevenness / 2 } else { 0 }
  @leveling += (wanted.clamp(-range, range) - @leveling) * (leveling_speed * tick)
}

fn Ship.stand_on_leg(edit self, side: F32, lot: Lot) {
  foot = @unloaded_foot(side)
  squeeze = lot.surface(foot.x) - foot.y
  if squeeze <= 0 or @is_broken() { return }
  @bear_impact(-@velocity.y)
  @press_on(foot, min(squeeze, leg_travel), leg_stiffness)
  @press_on(foot, squeeze - leg_travel, hull_stiffness)
}
