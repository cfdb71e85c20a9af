// The flight of loose grains. The exhaust carries them, they fall, and they skip and roll along the
// ground until they find somewhere to rest.
import random { Rng }
import shading { Vec2, vec2 }
import ../rules/ground { Column, Grain, Ground, column_count }
import ../rules/soil { Soil, Stress }
import ./erosion
import ./gas { Gas }
import ./lot { gravity }
import ./pelting { Hit }
import ./ship { Ship }

// A grain rolls off a column that's this many grains above a neighbor.
const rolling_step = 2
const tumbling_speed: F32 = 1.2

// Moves every loose grain on by one step. This only ever adds to a column.
pub fn fly(edit soil: Ground, stress: [Stress], exhaust: Gas, edit rng: Rng, seconds: F32) {
  require stress.size == column_count
  claim every column in 0..column_count {
    erosion.is_buried_in((old soil).columns[column], soil.columns[column])
  }

  claim soil.original == (old soil).original

  // Landing moves the last grain into the gap, so this starts from the end.
  for index in reverse 0..soil.airborne.size {
    advance(edit soil, index, stress, exhaust, edit rng, seconds)
  }
}

fn advance(
  edit soil: Ground,
  index: Size,
  stress: [Stress],
  exhaust: Gas,
  edit rng: Rng,
  seconds: F32,
) {
  require index < soil.airborne.size and stress.size == column_count
  claim every column in 0..column_count {
    erosion.is_buried_in((old soil).columns[column], soil.columns[column])
  }

  claim soil.original == (old soil).original

  // A grain that this step's flight leaves above the ground is still flying, just where that took
  // it.
  spec grain = old soil.airborne[index]
  spec reached = grain.at + blown_velocity(grain, exhaust, seconds) * seconds
  claim if (old soil).is_aloft(Grain { ..grain, at: reached }) {
    soil.has_moved(old soil, index, reached)
  }

  // No column gains a grain but the one that it has come down on.
  claim every column in 0..column_count {
    soil.columns[column] == (old soil).columns[column]
      or (ground.column_at(reached.x) == column and not (reached.y > (old soil).height(column)))
  }

  soil.carry(index, blown_velocity(soil.airborne[index], exhaust, seconds), seconds)
  if soil.is_aloft(soil.airborne[index]) { return }
  column = ground.column_at(soil.airborne[index].at.x) else return soil.land(index)
  (left, right) = soil.steps_beside(column)
  if soil.airborne[index].soil.yields_to(stress[column]) {
    // It can't settle in exhaust that would lift it again, so it skips on.
    soil.skip(
      index,
      column,
      erosion.launch_velocity(soil, column, stress[column], exhaust, edit rng),
    )
  } else if min(left, right) <= -rolling_step {
    // It drops straight onto the lower column. With any speed across, it could jump a narrow pit
    // back and forth for ever.
    soil.tumble(index, column, if left < right { column - 1 } else { column + 1 }, tumbling_speed)
  } else {
    soil.land(index)
  }
}

fn blown_velocity(grain: Grain, exhaust: Gas, seconds: F32) -> Vec2 {
  wind = exhaust.at(grain.at)
  grip = min(wind.mass * grain.soil.drag * (0.5 + grain.seed * grain.seed * 4) * seconds, 0.2)
  grain.velocity.mix(wind.velocity(), grip) - vec2(0, gravity * seconds)
}

// Bounces back the grains that have just flown into a ship, and returns those that struck it hard.
// One that's inside already is let through, so that none is trapped between a hull and the ground.
pub fn deflect(edit soil: Ground, ship: Ship, seconds: F32) -> List<Hit> {
  claim soil.columns == (old soil).columns and soil.original == (old soil).original

  var hits = List<Hit>()
  for index in 0..soil.airborne.size {
    if (soil.airborne[index].at.x - ship.at.x).abs() > ship.model.radius { continue }
    grain = soil.airborne[index]
    way_out = ship.way_out(grain.at) else continue
    came_from = grain.at - grain.velocity * seconds
    normal = way_out.normalize_or_zero()
    closing = -grain.velocity.dot(normal)
    if closing < 0.3 or ship.way_out(came_from) is not none { continue }
    if closing > 1 {
      hits.push(Hit {
        soil: grain.soil,
        is_on_left: grain.at.x < ship.at.x,
        thrower: grain.thrower,
      })
    }

    soil.rebound(index, grain.velocity + normal * (closing * (1.3 + grain.seed * 0.4)), seconds)
  }

  hits
}
