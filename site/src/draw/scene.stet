// Draws a frame, from far to near.
import browser
import gpu
import graphics { Frame, RenderPass }
import shading { Camera2d, Quad, black, transparent, vec2 }
import ../sim/lot { Lot }
import ../sim/world { World }
import ./debris
import ./film
import ./markers
import ./plume
import ./rocks
import ./saucer
import ./sky
import ./stage { Stage }
import ./strata { Packed, Strata }

// What's kept from one frame to the next, for one World. None of it is on the GPU, so a browser can
// take that away and lose nothing.
pub type Scene { first_soil: Packed }

pub fn Scene.new(world: World) -> Scene { Scene { first_soil: Packed(world.lot.soil.original) } }

pub fn Scene.draw(self, canvas: HTMLCanvasElement, world: World, camera: Camera2d) {
  var frame = Frame.new(canvas)
  stage = stage_for(world, camera, frame.width)
  first_soil = Strata(@first_soil)
  grains = gpu.Buffer.of(world.lot.soil.airborne)

  // Dust and gas are soft, so they're drawn at half the size.
  (haze_width, haze_height) = (frame.width.ceil_div(2), frame.height.ceil_div(2))
  haze = frame.render_to_texture(haze_width, haze_height, transparent, (edit pass) => {
    pass.camera = camera
    debris.draw_veil(edit pass, grains, stage)
    plume.draw_gas(edit pass, world.lot.exhaust, stage)
  })

  picture = frame.render_to_texture(frame.width, frame.height, transparent, (edit pass) => {
    pass.camera = camera
    pass.fill(pixel => sky.color_at(pixel.position_2d(), stage))
    pass.fill_with_alpha(:alpha, pixel => first_soil.far_wall_at(pixel.position_2d(), stage))
    pass.fill_with_alpha(:premultiplied, pixel => haze.sample(pixel.uv))
    plume.draw_flames(edit pass, world.visitors, stage)
    markers.draw_beacon(edit pass, world, stage)
    markers.draw_stakes(edit pass, world, stage)
    debris.draw_specks(edit pass, grains, stage)
    draw_ground(edit pass, world.lot, stage)
    saucer.draw(edit pass, world, stage)
    markers.draw_tow_beams(edit pass, world, stage)
  })

  film.develop(frame, picture)
}

fn stage_for(world: World, camera: Camera2d, pixels_across: Int) -> Stage {
  ship = world.arriving().ship
  Stage {
    camera,
    pixel: camera.size.x / F32(pixels_across),
    time: world.seconds(),
    flame_at: ship.nozzle() - vec2(0, 0.6),
    throttle: ship.throttle,
  }
}

fn draw_ground(edit pass: RenderPass, lot: Lot, stage: Stage) {
  soil = Strata(Packed(lot.soil.columns))
  pass.fill_with_alpha(:alpha, pixel => soil.color_at(pixel.position_2d(), stage))
  pass.draw_quads(gpu.Buffer.of(lot.boulders), :alpha, rocks.quad, (pixel, rock) => {
    at = pixel.position_2d()
    rocks.color_at(rock, at, soil.height_at(at.x), stage)
  })
}
