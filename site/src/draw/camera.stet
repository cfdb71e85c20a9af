// Chooses the part of the lot that the window shows.
import shading { Camera2d, Vec2, vec2 }
import ../rules/ground { map_width }
import ../sim/terrain { ground_level }

// The share of the picture's height that's below ground level.
const ground_share: F32 = 0.28
const least_width: F32 = 21

// `x` is the middle of the picture, and `height` is how many meters it would like to show.
pub data Camera { x: F32 = map_width / 2, height: F32 = 21 }

// What's shown in a window of this width over height. It never reaches past the map's sides. Its
// size has a negative y, since the world's y runs up.
pub fn Camera.frame(self, aspect: F32) -> Camera2d {
  width = (@height * aspect).clamp(least_width, map_width)
  height = width / aspect
  left = (@x - width / 2).clamp(0, map_width - width)
  Camera2d {
    top_left: vec2(left, ground_level + height * (1 - ground_share)),
    size: vec2(width, -height),
  }
}
