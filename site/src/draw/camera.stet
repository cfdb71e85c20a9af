// Chooses the part of the lot that the window shows.
import shading { Camera2d, Vec2, mix, vec2 }
import ../rules/ground { map_width }
import ../sim/lot { tick }
import ../sim/terrain { ground_level }
import ../sim/world { World }

// The share of the picture's height that's below ground level.
const ground_share: F32 = 0.32

// A tall window shows more sky and more rock, so that it isn't too narrow.
const least_aspect: F32 = 0.95
const deepest_view: F32 = 14

// A wide window runs out of map before it has room for the sky, so it shows as little rock as this.
const shallowest_view: F32 = 3.1

const closest_height: F32 = 17
const farthest_height: F32 = 36

// `x` is the middle of the picture, and `height` is how many meters it would like to show.
pub type Camera { x: F32, height: F32 }

pub fn Camera.new(world: World) -> Camera { ideal_at(subject(world)) }

// Call this once for each step. The camera pulls back quickly, and closes in slowly.
pub fn Camera.follow(edit self, world: World) {
  ideal = ideal_at(subject(world))
  @x = mix(@x, ideal.x, 1.1 * tick)
  @height = mix(@height, ideal.height, (if ideal.height > @height { 2.2 } else { 0.8 }) * tick)
}

fn ideal_at(at: Vec2) -> Camera {
  height = (at.y - ground_level + 5.5) / (1 - ground_share)
  Camera { x: at.x, height: height.clamp(closest_height, farthest_height) }
}

// That's the arriving ship, though a wreck is worth a look unless the player is flying.
fn subject(world: World) -> Vec2 {
  if not world.arriving().is_flown_by_player() {
    for guest in world.visitors {
      if guest.phase == :towed and guest.waited < 2.2 { return guest.ship.at }
    }
  }

  world.arriving().ship.at
}

// What's shown in a window of this width over height. It never reaches past the map's sides. Its
// size has a negative y, since the world's y runs up.
pub fn Camera.frame(self, aspect: F32) -> Camera2d {
  width = min(@height * max(aspect, least_aspect), map_width)
  height = width / aspect
  left = (@x - width / 2).clamp(0, map_width - width)
  least_sky = @height * (1 - ground_share) - 2.5
  rock = min(min(height * ground_share, deepest_view), max(height - least_sky, shallowest_view))
  Camera2d { top_left: vec2(left, ground_level + height - rock), size: vec2(width, -height) }
}
