// Decides which grains the exhaust tries to lift, and how they set off. The ground itself refuses
// any that the exhaust is too weak for.
import random { Rng }
import shading { Vec2, sqrt, vec2 }
import ../rules/ground { Column, Ground, column_count }
import ../rules/soil { Soil, Stress }
import ./chance { between }
import ./gas { Gas }

// A column that's this many grains below a neighbor is out of the wind, so craters have no cliffs.
const sheltering_step = 4

// `number` is its ship's, and `outflow` is how much gas it's blowing out.
pub data Engine { number: Int, nozzle: Vec2, outflow: F32 }

// The stress on each column's surface.
pub fn stresses(soil: Ground, exhaust: Gas) -> List<Stress> {
  claim result.size == column_count

  List.filled_by(column_count, column => exhaust.stress_on(surface_of(soil, column)))
}

fn surface_of(soil: Ground, column: Column) -> Vec2 {
  vec2(ground.middle_of(column), soil.height(column))
}

// All of a column's earlier grains are still there, at the bottom of it.
pub spec fn is_buried_in(earlier: [Soil], later: [Soil]) -> Bool {
  earlier.size <= later.size and later[..earlier.size] == earlier
}

// A column has lost nothing, or else just its top grain, to a stress above that grain's resistance.
pub spec fn is_fairly_worn(earlier: [Soil], later: [Soil], stress: Int) -> Bool {
  is_overcome = earlier.last() is some(top) and stress > top.resistance
  is_buried_in(if is_overcome { earlier[..earlier.size - 1] } else { earlier }, later)
}

// Lifts at most one grain from each column.
pub fn erode(edit soil: Ground, stress: [Stress], exhaust: Gas, engines: [Engine], edit rng: Rng) {
  require stress.size == column_count
  claim every column in 0..column_count {
    is_fairly_worn((old soil).columns[column], soil.columns[column], stress[column])
  }

  claim soil.original == (old soil).original

  for column in 0..column_count {
    if not soil.yields_to(column, stress[column]) { continue }
    if not rng.chance(chance_of_lifting(soil, column, stress[column])) { continue }
    velocity = launch_velocity(soil, column, stress[column], exhaust, edit rng)
    thrower = strongest_at(surface_of(soil, column), engines)
    soil.scour(column, stress[column], velocity, thrower: thrower, seed: F32(rng.float()))
  }
}

// The gas doesn't know whose it is, so a grain is put down to the engine that bears on it most.
fn strongest_at(place: Vec2, engines: [Engine]) -> Int? {
  engines.max_by(engine => engine.bearing_on(place))?.number
}

// Gas both spreads and thins as it goes, so a dying engine nearby outweighs a strong one far off.
fn Engine.bearing_on(self, place: Vec2) -> F32 {
  @outflow / (1 + (@nozzle - place).length_squared()).powi(2)
}

// A grain goes sooner the more it's overpowered and the more it sticks out.
fn chance_of_lifting(soil: Ground, column: Column, stress: Stress) -> F64 {
  top = soil.columns[column].last() else return 0
  (left, right) = soil.steps_beside(column)
  if max(left, right) >= sheltering_step { return 0 }
  excess = F64(stress - top.resistance) / F64(stress)
  exposure = (1 - F64(left + right) * 0.3).clamp(0.1, 2.5)
  0.29 * excess * exposure
}

// Grains leave the way that the gas is going, and a crater's wall throws them upward.
pub fn launch_velocity(
  soil: Ground,
  column: Column,
  stress: Stress,
  exhaust: Gas,
  edit rng: Rng,
) -> Vec2 {
  wind = exhaust.at(surface_of(soil, column) + vec2(0, 0.4)).velocity()
  way: F32 = if wind.x + between(edit rng, -2, 2) < 0 { -1 } else { 1 }
  rise = soil.height(min(column + 4, column_count - 1)) - soil.height(max(column - 4, 0))
  climb =
    max(way * rise / (8 * ground.grain_width), 0) + 0.3 + between(edit rng, 0, 1).powi(2) * 1.7
  vec2(way, climb).normalize_or_zero() * (between(edit rng, 1.0, 3.6) + sqrt(F32(stress)) * 0.3)
}
