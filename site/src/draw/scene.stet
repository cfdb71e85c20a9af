// Draws a frame, from far to near.
import browser
import gpu
import graphics { Frame, RenderPass }
import shading { Camera2d, Quad, black, transparent, vec2 }
import ../sim/world { World }
import ./film
import ./rocks
import ./saucer
import ./sky
import ./stage { Stage }
import ./strata { Strata }

// What's kept on the GPU from one frame to the next. It belongs to one World.
pub type Scene { first_strata: Strata }

pub fn Scene.new(world: World) -> Scene { Scene { first_strata: Strata(world.lot.soil.original) } }

pub fn Scene.draw(self, canvas: HTMLCanvasElement, world: World, camera: Camera2d) {
  var frame = Frame.new(canvas)
  stage = Stage {
    camera,
    pixel: camera.size.x / F32(frame.width),
    time: world.seconds(),
    flame_at: world.arriving().ship.nozzle() - vec2(0, 0.6),
    throttle: world.arriving().ship.throttle,
  }

  picture = frame.render_to_texture(frame.width, frame.height, transparent, (edit pass) => {
    pass.camera = camera
    pass.fill(pixel => sky.color_at(pixel.position_2d(), stage))
    @draw_ground(edit pass, world, stage)
    saucer.draw(edit pass, world, stage)
  })

  film.develop(frame, picture)
}

fn Scene.draw_ground(self, edit pass: RenderPass, world: World, stage: Stage) {
  strata = Strata(world.lot.soil.columns)
  pass.fill_with_alpha(
    :alpha,
    pixel => @first_strata.far_wall_at(pixel.position_2d(), stage) else transparent,
  )
  pass.fill_with_alpha(
    :alpha,
    pixel => strata.color_at(pixel.position_2d(), stage) else transparent,
  )
  pass.draw_quads(gpu.Buffer.of(world.lot.boulders), :alpha, rocks.quad, (pixel, rock) => {
    at = pixel.position_2d()
    rocks.color_at(rock, at, strata.height_at(at.x), stage)
  })
}
