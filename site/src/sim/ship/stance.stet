// What a ship tells the judge of its landing, and the proof that it tells the truth.
part of ship

pub fn Ship.stance(self, lot: Lot) -> Stance {
  claim result.is_still == @is_at_rest()

  // Whatever this reports, a ship is never judged to stand unless it really does.
  claim if landing.is_standing(result, lot.soil, lot.boulders) { @is_on_its_feet(lot) }

  Stance {
    left: @footing(-1, lot),
    right: @footing(1, lot),
    is_still: @throttle < quiet_throttle and @velocity.length() < 0.3 and @spin.abs() < 0.15,
  }
}

fn Ship.footing(self, side: F32, lot: Lot) -> Foot? {
  claim if result is some(foot) and landing.is_resting(foot, lot.soil, lot.boulders) {
    @is_leg_on_surface(side, lot)
  }

  if @is_broken() or @is_overturned() { return none }
  at = @foot(side, lot)
  height_mm = try to_millimeters(at.y)
  foot = Foot { column: try ground.column_at(at.x), height_mm }

  spec surface_mm = landing.surface_mm(lot.soil, lot.boulders, foot.column)
  proof rounding_keeps_reach(@unloaded_foot(side).y, at.y, height_mm, surface_mm)
  foot
}

fn to_millimeters(height: F32) -> Int? {
  claim (result is not none) == (0 <= height <= 999)
  claim if result is some(mm) {
    0 <= mm <= 1_000_000 and (F64(mm) - F64(height) * 1000).abs() <= 1.5
  }

  if not (0 <= height <= 999) { return none }
  rounded = (height * 1000).round()
  prove (F64(rounded) - F64(height) * 1000).abs() <= 1.5
  prove if rounded.to_int(0, 1_000_000) is some(mm) { F64(mm) == F64(rounded) }
  rounded.to_int(0, 1_000_000)
}

proof fn rounding_keeps_reach(tip: F32, foot: F32, foot_mm: Int, surface_mm: Int) {
  require 0 <= foot <= 1000 and tip <= foot <= tip + 0.55
  require 0 <= foot_mm <= 1_000_000 and (F64(foot_mm) - F64(foot) * 1000).abs() <= 1.5
  claim if (surface_mm - foot_mm).abs() <= 10 { is_in_reach(tip, surface_mm) }

  prove -1 <= tip <= 1000

  if (surface_mm - foot_mm).abs() <= 10 { prove -10 <= surface_mm <= 1_000_010 }
}

// ## What a landing asks of it
// These have their own numbers, and don't use `stance` or `foot`, so that a slip in those shows.

// The ship is whole and the right way up, and each leg ends on the surface.
pub spec fn Ship.is_on_its_feet(self, lot: Lot) -> Bool {
  not (@strain >= 1 or @angle.cos() < 0.4)
    and @is_leg_on_surface(-1, lot)
    and @is_leg_on_surface(1, lot)
}

spec fn Ship.is_leg_on_surface(self, side: F32, lot: Lot) -> Bool {
  tip = @unloaded_foot(side)
  ground.column_at(tip.x) is some(column)
    and is_in_reach(tip.y, landing.surface_mm(lot.soil, lot.boulders, column))
}

// The surface is no lower than the leg's tip, and no higher than the 550 mm that it can be
// squeezed. The slack is a landing's 10 mm, and 2 mm for rounding.
spec fn is_in_reach(tip: F32, surface_mm: Int) -> Bool {
  -12 <= F64(surface_mm) - F64(tip) * 1000 <= 550 + 12
}

// Its engine is off, and it's neither sliding nor spinning.
pub spec fn Ship.is_at_rest(self) -> Bool {
  @throttle < 0.02 and @velocity.length() < 0.3 and @spin.abs() < 0.15
}
