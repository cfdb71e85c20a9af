// The scuffs on a hull, in the color of the soil that made them.
import shading { Rgb, Vec2, black, mix, noise, smoothstep, vec2 }
import ../rules/soil { Soil }
import ../sim/pelting { Pelting }
import ./strata { soil_color }

// `left` and `right` run from 0 for a clean side toward 1 for a filthy one.
pub data Grime { color: Rgb, left: F32, right: F32 }

pub fn Grime.new(pelting: Pelting) -> Grime {
  var sum = black
  for soil in Soil.all {
    sum += soil_color(soil) * F32(pelting.scuffs[Int(soil)]).powi(2)
  }

  Grime {
    color: sum / max(pelting.scuffs.sum(count => F32(count).powi(2)), 1),
    left: filth(pelting.on_left),
    right: filth(pelting.on_right),
  }
}

fn filth(hits: Int) -> F32 { F32(hits) / (F32(hits) + 600) }

// `at` is in the hull's radii, from its center.
pub fn Grime.over(self, clean: Rgb, at: Vec2) -> Rgb {
  amount = mix(@left, @right, smoothstep(-0.4, 0.4, at.x)) * (0.55 + at.x.abs() * 0.45)
  blotches = noise(at * vec2(9, 18) + 30) * 0.45 + noise(at * 42) * 0.55
  clean.mix(@color * (0.6 + at.y * 1.7), smoothstep(0, 0.08, amount * 0.78 - blotches) * 0.92)
}
