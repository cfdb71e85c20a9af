// The flight of loose grains. The exhaust carries them, they fall, and they skip and roll along the
// ground until they find somewhere to rest.
import random { Rng }
import shading { vec2 }
import ../rules/ground { Column, Grain, Ground, column_count }
import ../rules/soil { Soil, Stress }
import ./erosion
import ./gas { Gas }
import ./pelting { Hit }
import ./ship { Ship }

pub const gravity: F32 = 2

// A grain rolls off a column that's this many grains above a neighbor.
const rolling_step = 2
const tumbling_speed: F32 = 1.2

// Moves every loose grain on by one step. This only ever adds to a column.
pub fn fly(edit soil: Ground, stress: [Stress], exhaust: Gas, edit rng: Rng, seconds: F32) {
  require stress.size == column_count
  claim every column in 0..column_count {
    erosion.is_buried_in((old soil).columns[column], soil.columns[column])
  }

  claim soil.original == (old soil).original

  // Landing moves the last grain into the gap, so this starts from the end.
  for index in reverse 0..soil.airborne.size {
    var grain = blown(soil.airborne[index], exhaust, seconds)
    var is_over = true
    if ground.column_at(grain.at.x) is some(column) {
      is_over = meet_ground(edit grain, soil, column, stress[column], exhaust, edit rng)
    }

    soil.carry(index, grain.at, grain.velocity)
    if is_over { soil.land(index) }
  }
}

fn blown(grain: Grain, exhaust: Gas, seconds: F32) -> Grain {
  wind = exhaust.at(grain.at)
  grip = min(wind.mass * grain.soil.drag * (0.5 + grain.seed * grain.seed * 4) * seconds, 0.2)
  velocity = grain.velocity.mix(wind.velocity(), grip) - vec2(0, gravity * seconds)
  Grain { ..grain, at: grain.at + velocity * seconds, velocity }
}

// Keeps a grain out of the ground, and returns true if it has come to rest.
fn meet_ground(
  edit grain: Grain,
  soil: Ground,
  column: Column,
  stress: Stress,
  exhaust: Gas,
  edit rng: Rng,
) -> Bool {
  if grain.at.y > soil.height(column) { return false }
  grain.at.y = soil.height(column)
  (left, right) = soil.steps_beside(column)
  if grain.soil.yields_to(stress) {
    // It can't settle in exhaust that would lift it again, so it skips on.
    grain.velocity = erosion.launch_velocity(soil, column, stress, exhaust, edit rng)
  } else if min(left, right) <= -rolling_step {
    // It drops straight onto the lower column. With any speed across, it could jump a narrow pit
    // back and forth for ever.
    grain.at.x = ground.middle_of(if left < right { column - 1 } else { column + 1 })
    grain.velocity = vec2(0, -tumbling_speed)
  } else {
    return true
  }

  false
}

// Bounces back the grains that have just flown into a ship, and returns those that struck it hard.
// One that's inside already is let through, so that none is trapped between a hull and the ground.
pub fn deflect(edit soil: Ground, ship: Ship, seconds: F32) -> List<Hit> {
  claim soil.columns == (old soil).columns and soil.original == (old soil).original

  var hits = List<Hit>()
  for index in 0..soil.airborne.size {
    if (soil.airborne[index].at.x - ship.at.x).abs() > ship.model.radius { continue }
    grain = soil.airborne[index]
    way_out = ship.way_out(grain.at) else continue
    came_from = grain.at - grain.velocity * seconds
    normal = way_out.normalize_or_zero()
    closing = -grain.velocity.dot(normal)
    if closing < 0.3 or ship.way_out(came_from) is not none { continue }
    if closing > 1 {
      hits.push(Hit { soil: grain.soil, is_on_left: grain.at.x < ship.at.x, from: grain.from })
    }

    soil.carry(index, came_from, grain.velocity + normal * (closing * (1.3 + grain.seed * 0.4)))
  }

  hits
}
