// Boulders lie buried in the soil. They're too heavy to blow away, but once the soil round one has
// gone, it sinks and rolls down into the crater.
import shading { Vec2, sign, sqrt, vec2 }
import ./ground { Column, Ground }

// A boulder's center rests at most this many radii above the soil.
const seat: F32 = 0.3
const sinking_speed: F32 = 0.8
const rolling_speed: F32 = 2.2

// A boulder stays put on any slope that's gentler than this.
const rolling_slope: F32 = 0.32

// `turn` is how far it has rolled, in radians.
pub data Boulder { at: Vec2, radius: F32, turn: F32 = 0 }

// The height of its top over a column, or none if it isn't over that column.
pub fn Boulder.top_mm(self, column: Column) -> Int? {
  across = ground.middle_of(column) - @at.x
  if across.abs() >= @radius { return none }
  ((@at.y + sqrt(@radius * @radius - across * across)) * 1000).to_int_clamped(0, 1_000_000)
}

pub fn settle_all(edit boulders: [Boulder], soil: Ground, seconds: F32) {
  for index in 0..boulders.size {
    var moved = boulders[index].settled(soil, seconds)
    if moved.at == boulders[index].at { continue }
    for other, obstacle in boulders {
      if other != index { moved.keep_clear_of(obstacle) }
    }

    moved.turn += (boulders[index].at.x - moved.at.x) / moved.radius
    boulders[index] = moved
  }
}

// Where the boulder would be a moment later, if no others were in its way.
fn Boulder.settled(self, soil: Ground, seconds: F32) -> Boulder {
  left = soil.height(ground.nearest_column(@at.x - @radius))
  right = soil.height(ground.nearest_column(@at.x + @radius))
  level = (left + right + soil.height(ground.nearest_column(@at.x))) / 3
  if @at.y < level { return self }

  slope = (right - left) / (2 * @radius)
  roll = -sign(slope) * max(slope.abs() - rolling_slope, 0) * rolling_speed * seconds
  drop = (@at.y - level - seat * @radius).clamp(0, sinking_speed * seconds)
  Boulder { ..self, at: @at + vec2(roll, -drop) }
}

fn Boulder.keep_clear_of(edit self, other: Boulder) {
  apart = @at - other.at
  overlap = @radius + other.radius - apart.length()
  if overlap > 0 { @at += apart.normalize_or_zero() * overlap }
}
