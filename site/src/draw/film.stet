// Puts the finished picture on the screen, with a glow round whatever is bright.
import graphics { Frame, Texture }
import shading { Rgb, Vec2, black, exp, smoothstep, tanh, transparent, vec2 }

const glow_height = 150

pub fn develop(take frame: Frame, picture: Texture) {
  width = (glow_height * frame.width / frame.height).clamp(1, 1024)
  texel = vec2(1 / F32(width), 1 / F32(glow_height))
  bright = frame.render_to_texture(width, glow_height, transparent, (edit pass) => {
    pass.fill(pixel => highlights(picture, pixel.uv, texel))
  })

  wide = frame.render_to_texture(width, glow_height, transparent, (edit pass) => {
    pass.fill(pixel => blurred(bright, pixel.uv, vec2(texel.x, 0)))
  })

  glow = frame.render_to_texture(width, glow_height, transparent, (edit pass) => {
    pass.fill(pixel => blurred(wide, pixel.uv, vec2(0, texel.y)))
  })

  frame.render_to_screen(black, (edit pass) => pass.fill(pixel => {
    vignette = 1.12 - (pixel.uv - 0.5).length_squared() * 0.55
    light = picture.sample(pixel.uv).rgb() + glow.sample(pixel.uv).rgb() * 0.7
    (light * vignette).map(amount => tanh(min(amount, 8)))
  }))
}

fn highlights(picture: Texture, uv: Vec2, texel: Vec2) -> Rgb {
  var sum = black
  for corner in [vec2(-1, -1), vec2(1, -1), vec2(-1, 1), vec2(1, 1)] {
    color = picture.sample(uv + corner * texel / 4).rgb()
    sum += color * smoothstep(0.75, 2, max(color.r, max(color.g, color.b)))
  }

  sum / 4
}

fn blurred(picture: Texture, uv: Vec2, stride: Vec2) -> Rgb {
  var sum = black
  for k in -7..=7 {
    sum += picture.sample(uv + stride * (F32(k) * 1.3)).rgb() * exp(-F32(k).abs() * 0.45)
  }

  sum / 4.4
}
