import shading { vec2 }
import ../rules/soil { Soil }

pub fn steps_in(seconds: F32) -> Int { (seconds * 60).round().to_int_clamped() }

// No column is more than four grains above or below the next.
pub fn expect_no_cliffs(lot: Lot) {
  for column in 0..column_count { expect lot.soil.steps_beside(column).0.abs() <= 4 }
}

// A lot of dust with no boulders, whose surface is at these heights to either side of x = 32.
pub fn terraced(left_mm: Int, right_mm: Int) -> Lot {
  soil = Ground(
    List.filled_by(
      640,
      column => List.filled((if column < 320 { left_mm } else { right_mm }) / 20, Soil.dust),
    )
  )
  Lot { soil, boulders: [], stress: List.filled(640, 0), exhaust: Gas(), rng: random.new(1) }
}

// Dust that's 6 m deep at x = 32, and falls by `slope` toward the right.
pub fn sloping(slope: F32) -> Lot {
  soil = Ground(List.filled_by(640, column => {
    height = 6 - slope * F32(column - 320) / 10
    List.filled((height * 50).round().to_int_clamped(), Soil.dust)
  }))

  Lot { ..terraced(0, 0), soil }
}

// Adds a boulder whose center is `rise` above the soil at x.
pub fn with_boulder(lot: Lot, x: F32, radius: F32, rise: F32) -> Lot {
  at = vec2(x, lot.soil.height(ground.nearest_column(x)) + rise)
  Lot { ..lot, boulders: lot.boulders + [Boulder { at, radius }] }
}

// The first lot without its boulders, and with a hollow that reaches 6 m to either side of x = 32.
pub fn hollowed(slope: F32) -> Lot {
  fresh = Lot(1)
  soil = Ground(List.filled_by(640, column => {
    depth = slope * max(6 - F32(column - 320).abs() / 10, 0)
    grains = fresh.soil.columns[column]
    List.filled_by(grains.size - (depth * 50).to_int_clamped(), level => grains[level])
  }))

  Lot { ..fresh, soil, boulders: [] }
}

// Holds a nozzle over the lot at this height above where the ground first was.
fn blast(edit lot: Lot, x: F32, altitude: F32, seconds: Int) {
  for _ in 0..seconds * 60 {
    lot.exhaust.blow(vec2(x, terrain.ground_level + altitude), vec2(0, -1), 0.9, 1.3)
    lot.step()
  }
}

fn leave_to_settle(edit lot: Lot) {
  for _ in 0..15 * 60 { lot.step() }
}

// The grains that lie above where the surface first was.
fn debris_between(lot: Lot, from: Column, to: Column) -> List<Soil> {
  var debris = List<Soil>()
  for column in from..to {
    grains = lot.soil.columns[column]
    debris.extend(grains[min(lot.soil.original[column].size, grains.size)..])
  }

  debris
}

test "exhaust from high up moves nothing" {
  var lot = Lot(1)
  blast(edit lot, 32, 18, 3)
  expect lot.stress.any(stress => stress > 0)
  expect lot.soil.columns == lot.soil.original
}

test "hovering strips dust and then grit, and digs deeper the longer it lasts" {
  var lot = Lot(1)
  blast(edit lot, 32, 2, 1)
  expect lot.soil.airborne.size > 100 and lot.soil.airborne.all(grain => grain.soil == :dust)
  shallow = lot.depth_dug(32)

  blast(edit lot, 32, 2, 7)
  expect lot.soil.airborne.any(grain => grain.soil == :grit)
  expect lot.depth_dug(32) > shallow + 0.7 and shallow > 0.1
}

test "a crater stays, with a blanket of its own soil on both sides and no cliffs" {
  var lot = Lot(2)
  blast(edit lot, 32, 2, 8)
  leave_to_settle(edit lot)
  expect lot.soil.airborne.is_empty()
  expect lot.depth_dug(32) > 0.8
  for debris in [debris_between(lot, 200, 290), debris_between(lot, 350, 440)] {
    expect debris.size > 200 and debris.has(:grit)
  }

  expect_no_cliffs(lot)
}

test "grains that are blown over the edge are counted" {
  var lot = Lot(3)
  blast(edit lot, 3, 2, 3)
  leave_to_settle(edit lot)
  missing =
    lot.soil.original.sum(grains => grains.size) - lot.soil.columns.sum(grains => grains.size)
  expect missing > 100 and lot.soil.gone.sum() == missing
}

test "digging lays a boulder bare" {
  var lot = Lot(1)
  rock = lot.boulders.max_by(rock => rock.at.y + rock.radius) else panic("no boulders")
  blast(edit lot, rock.at.x, 2, 6)
  expect lot.boulders.any(
    other => lot.surface(other.at.x) > lot.soil.height(ground.nearest_column(other.at.x)) + 0.1
  )
}

// The erosion's proof takes the stress as given.
test "each column's stress comes from the gas at its own surface" {
  // The nozzle is 2 m above the low side's surface, and 8 m below the high side's.
  var lot = terraced(2000, 12000)
  for _ in 0..30 {
    lot.exhaust.blow(vec2(29, 4), vec2(0, -1), 0.9, 1.3)
    lot.step()
  }

  expect lot.stress[290] > Soil.clay.resistance and lot.stress[..100].all(stress => stress == 0)
  expect lot.stress[320..].all(stress => stress < Soil.dust.resistance)
  expect lot.soil.columns[320..] == lot.soil.original[320..]
}

test "with no engine running there's no stress, and nothing moves" (seed: u8) {
  var lot = Lot(seed)
  boulders = copy lot.boulders
  for _ in 0..10 { lot.step() }
  expect lot.stress.all(stress => stress == 0)
  expect lot.soil.loosened == 0 and lot.boulders == boulders
}

test "a boulder that's undermined sinks, while those far off stay put" {
  var lot = Lot(1)
  before = copy lot.boulders
  rock = before.max_by(rock => rock.at.y) else panic("no boulders")
  blast(edit lot, rock.at.x, 2, 6)
  for index, earlier in before {
    if earlier == rock { expect lot.boulders[index].at.y < rock.at.y - 0.1 }
    if (earlier.at.x - rock.at.x).abs() > 12 { expect lot.boulders[index] == earlier }
  }
}
