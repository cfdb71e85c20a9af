// The pilot under a saucer's dome. Places here are in the dome's radii, from the middle of its
// base.
import shading { Rgb, Rgba, Vec2, fract, rgb, sin, smoothstep, srgb, vec2 }
import ./stage { paint, to_ellipse, to_line }

const skins: [Rgb; 5] = [
  srgb(0xff9fd0), srgb(0x6fd8ff), srgb(0xffd95e), srgb(0xc49bff), srgb(0x8cf06a),
]

const ink = rgb(0.01, 0.005, 0.03)

// `gaze` is the way that it looks. `upset` runs from 0 for a smile to 1 for a howl.
pub data Alien { skin: Rgb, eyes: u32, gaze: Vec2, upset: F32, rhythm: F32 }

pub fn Alien.new(number: Int, gaze: Vec2, upset: F32) -> Alien {
  Alien {
    skin: skins[(number + 4).floor_mod(skins.size)],
    eyes: u32(1 + (number + 2).floor_mod(3)),
    gaze,
    upset,
    rhythm: F32(number.floor_mod(17)) * 0.37,
  }
}

// `pixel` is the width of a pixel in the dome's radii.
pub fn Alien.paint_on(self, edit color: Rgba, at: Vec2, time: F32, pixel: F32) {
  bob = sin(time * 2 + @rhythm * 9) * 0.015 + sin(time * 24) * 0.03 * @upset
  face = at - vec2(@gaze.x * 0.06, 0.4 + bob)
  feeler = vec2(face.x.abs(), face.y)
  tip = vec2(0.27 + sin(time * 3 + @rhythm) * 0.03, 0.44)
  outline = min(
    min(to_ellipse(face, vec2(0.46, 0.33)), to_ellipse(at, vec2(0.3, 0.25))),
    min(to_line(feeler, vec2(0.14, 0.2), tip) - 0.022, (feeler - tip).length() - 0.06),
  )
  paint(edit color, @skin * (0.72 + face.y * 0.7 - face.x * 0.2), covered(outline, pixel))
  @paint_eyes(edit color, face, time, pixel)
  paint(edit color, ink, covered(@to_mouth(face - vec2(@gaze.x * 0.05, -0.17)), pixel))
}

fn Alien.paint_eyes(self, edit color: Rgba, face: Vec2, time: F32, pixel: F32) {
  radius = 0.215 - F32(@eyes) * 0.032
  openness = 0.1 + 0.9 * smoothstep(0, 0.02, (fract(time * 0.23 + @rhythm) - 0.5).abs())
  for eye in 0..3 {
    if eye >= @eyes { break }
    across = (F32(eye) - (F32(@eyes) - 1) / 2) * radius * 2.15
    from_eye = face - vec2(across + @gaze.x * 0.05, 0.08)
    white = covered(to_ellipse(from_eye, vec2(radius, radius * openness)), pixel)
    pupil = (from_eye - @gaze * (radius * 0.42)).length() - radius * (0.55 - @upset * 0.2)
    paint(edit color, rgb(1, 1, 1).mix(ink, covered(pupil, pixel)), white)
  }
}

fn Alien.to_mouth(self, at: Vec2) -> F32 {
  if @upset > 0.3 { return to_ellipse(at, vec2(0.13, 0.04 + @upset * 0.05)) }
  to_ellipse(at - vec2(0, at.x * at.x * 3.5 - 0.03), vec2(0.15, 0.028))
}

fn covered(distance: F32, pixel: F32) -> F32 { smoothstep(pixel, -pixel, distance * 1.5) }
