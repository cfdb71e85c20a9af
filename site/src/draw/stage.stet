// What every shader needs to know about this frame, and the shapes that they cut things out with.
import shading { Camera2d, Rgb, Rgba, Vec2, rgb, saturate, vec2 }

pub const flame_color = rgb(0.25, 0.75, 1)

// `pixel` is the width of a pixel, in meters. `flame_at` and `throttle` are the arriving ship's.
pub data Stage { camera: Camera2d, pixel: F32, time: F32, flame_at: Vec2, throttle: F32 }

// The light that the arriving ship's engine casts on a place.
pub fn Stage.flame_light(self, at: Vec2) -> Rgb {
  flame_color * (@throttle * 3 / (1 + (at - @flame_at).length_squared() * 0.16))
}

// How much of a pixel a shape covers, given the distance to its edge, which is negative inside.
pub fn Stage.cover(self, distance: F32) -> F32 { saturate(0.5 - distance / @pixel) }

pub fn Stage.center(self) -> Vec2 { @camera.top_left + @camera.size / 2 }

// A number from 0 to 1 that looks random, and is the same all over one unit square.
pub fn speckle(at: Vec2) -> F32 {
  var bits = u32.wrap(at.x.floor().to_int_clamped(-100_000, 100_000)) *% 0x9e3779b1
  bits ^= u32.wrap(at.y.floor().to_int_clamped(-100_000, 100_000)) *% 0x85ebca77
  bits = (bits ^ (bits >> 15)) *% 0x2c1b3c6d
  bits = (bits ^ (bits >> 13)) *% 0x297a2d39
  F32(bits >> 8) / 0x1000000
}

// Paints over a premultiplied color.
pub fn paint(edit under: Rgba, color: Rgb, cover: F32) { under = under.mix(color.opaque(), cover) }

// ## Distances to shapes

pub fn to_line(at: Vec2, from: Vec2, to: Vec2) -> F32 {
  along = saturate((at - from).dot(to - from) / max((to - from).length_squared(), 0.000001))
  (at - from.mix(to, along)).length()
}

// This is only exact near the edge, which is where it matters.
pub fn to_ellipse(at: Vec2, half_size: Vec2) -> F32 {
  reach = (at / half_size).length()
  (reach - 1) * (reach + 0.001) / ((at / (half_size * half_size)).length() + 0.001)
}

pub fn to_box(at: Vec2, half_size: Vec2, rounding: F32 = 0) -> F32 {
  outside = at.abs() - half_size + rounding
  outside.max(Vec2.zero()).length() + min(max(outside.x, outside.y), 0) - rounding
}
