// Makes a fresh piece of moon: gently rolling layers of soil, with boulders buried in them.
import random { Rng }
import shading { noise, vec2 }
import ../rules/boulder { Boulder }
import ../rules/ground { Ground }
import ../rules/soil { Soil }
import ./chance { between }

// The height that the surface rolls around, in meters.
pub const ground_level: F32 = 6.5

const boulder_tries = 44

// How deep each soil begins, and how far that wanders from place to place.
table top_of(soil: Soil) -> (F32, F32) {
  :dust    => (0, 0.5)
  :grit    => (0.5, 0.55)
  :rust    => (1.05, 0.8)
  :ice     => (1.65, 1.0)
  :clay    => (2.45, 1.3)
  :bedrock => (4.2, 2.0)
}

pub fn layered_ground(edit rng: Rng) -> Ground {
  offset = F32(rng.below(500))
  Ground(
    List.filled_by(
      ground.column_count,
      column => layers_at(F32(column) * ground.grain_width + offset),
    )
  )
}

fn layers_at(x: F32) -> List<Soil> {
  var grains = List<Soil>()
  for soil in Soil.all.reversed() {
    (depth, wander) = top_of(soil)
    swell = noise(vec2(x * 0.09, 0.5)) - 0.5
    ripple = noise(vec2(x * 0.3, depth * 9)) - 0.5
    top = ground_level - depth + (swell * 0.9 + ripple * 0.45) * wander
    while F32(grains.size) * ground.grain_height < top { grains.push(soil) }
  }

  grains
}

// Each boulder starts wholly under the surface, and clear of the others.
pub fn buried_boulders(soil: Ground, edit rng: Rng) -> List<Boulder> {
  var boulders = List<Boulder>()
  for _ in 0..boulder_tries {
    x = between(edit rng, 2, ground.map_width - 2)
    radius = 0.25 + between(edit rng, 0, 1).powi(2) * 0.55
    cover = 0.25 + between(edit rng, 0, 1).powi(2) * 2.6
    at = vec2(x, soil.height(ground.nearest_column(x)) - cover - radius)
    if boulders.all(other => (other.at - at).length() > other.radius + radius + 0.5) {
      boulders.push(Boulder { at, radius, turn: x })
    }
  }

  boulders
}
