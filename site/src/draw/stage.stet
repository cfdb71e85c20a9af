// What every shader needs to know about this frame, and the shapes that they cut things out with.
import shading { Camera2d, Vec2, saturate, vec2 }

// `pixel` is the width of a pixel, in meters.
pub data Stage { camera: Camera2d, pixel: F32, time: F32 }

// How much of a pixel a shape covers, given the distance to its edge, which is negative inside.
pub fn Stage.cover(self, distance: F32) -> F32 { saturate(0.5 - distance / @pixel) }

pub fn Stage.center(self) -> Vec2 { @camera.top_left + @camera.size / 2 }

// A number from 0 to 1 that looks random, and is the same all over one unit square.
pub fn speckle(at: Vec2) -> F32 {
  var bits = u32.wrap(at.x.floor().to_int_clamped(-100_000, 100_000)) *% 0x9e3779b1
  bits ^= u32.wrap(at.y.floor().to_int_clamped(-100_000, 100_000)) *% 0x85ebca77
  bits = (bits ^ (bits >> 15)) *% 0x2c1b3c6d
  bits = (bits ^ (bits >> 13)) *% 0x297a2d39
  F32(bits >> 8) / 0x1000000
}
