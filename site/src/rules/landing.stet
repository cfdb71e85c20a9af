// When a landing counts. It's judged in whole millimeters, against the ground as it is at that
// moment, so a ship gets no credit for standing where the surface used to be.
import ./boulder { Boulder }
import ./ground { Column, Ground, grain_height_mm }

// A foot may be this far above or below the surface, which is less than one grain.
const tolerance_mm = 10

// A ship has to keep still for this many steps.
pub const steps_to_count = 45

pub data Foot { column: Column, height_mm: Int } where -1_000_000 <= height_mm <= 1_000_000

// The top of a column's soil, or of a boulder that sticks out of it.
pub fn surface_mm(soil: Ground, boulders: [Boulder], column: Column) -> Int {
  spec soil_top = soil.columns[column].size * grain_height_mm
  claim result >= soil_top and every rock in boulders { result >= (rock.top_mm(column) else 0) }
  claim result == soil_top or any rock in boulders { rock.top_mm(column) == result }

  var highest = soil.columns[column].size * grain_height_mm
  for rock in boulders {
    if rock.top_mm(column) is some(top) and top > highest { highest = top }
  }

  highest
}

// The foot is on the soil or on a boulder, and isn't sunk in either.
pub spec fn is_resting(foot: Foot, soil: Ground, boulders: [Boulder]) -> Bool {
  soil_top = soil.columns[foot.column].size * 20
  is_held_up = foot.height_mm <= soil_top + 10 or any rock in boulders {
    rock.top_mm(foot.column) is some(top) and foot.height_mm <= top + 10
  }

  is_sunk = foot.height_mm < soil_top - 10 or any rock in boulders {
    rock.top_mm(foot.column) is some(top) and foot.height_mm < top - 10
  }

  is_held_up and not is_sunk
}

fn Foot.rests_on(self, soil: Ground, boulders: [Boulder]) -> Bool {
  claim result == is_resting(self, soil, boulders)

  (surface_mm(soil, boulders, @column) - @height_mm).abs() <= tolerance_mm
}

// How a ship stands at one moment. A foot is none if it's off the map or its leg has broken.
pub data Stance { left: Foot?, right: Foot?, is_still: Bool }

pub spec fn is_standing(stance: Stance, soil: Ground, boulders: [Boulder]) -> Bool {
  stance.left is some(left)
    and is_resting(left, soil, boulders)
    and stance.right is some(right)
    and is_resting(right, soil, boulders)
}

// One ship's progress toward a landing that counts.
pub type Landing { pub readonly steady_steps: Int = 0 } where 0 <= steady_steps <= steps_to_count

pub fn Landing.new() -> Landing { Landing {} }

pub fn Landing.counts(self) -> Bool {
  claim result == (@steady_steps >= 45)

  @steady_steps == steps_to_count
}

// Call this after every step. A landing that counts goes on counting while the ship is rocked, but
// only for as long as both feet stay down.
pub fn Landing.watch(edit self, stance: Stance, soil: Ground, boulders: [Boulder]) {
  spec stands = is_standing(stance, soil, boulders)
  claim if @counts() { stands }
  claim if stands and old @counts() { @counts() }
  claim if not old @counts() {
    @steady_steps == if stands and stance.is_still { old @steady_steps + 1 } else { 0 }
  }

  is_left_down = stance.left is some(foot) and foot.rests_on(soil, boulders)
  is_right_down = stance.right is some(foot) and foot.rests_on(soil, boulders)
  if not (is_left_down and is_right_down) {
    @steady_steps = 0
  } else if not @counts() {
    @steady_steps = if stance.is_still { @steady_steps + 1 } else { 0 }
  }
}
