// The page: it steps the world 60 times a second, and draws it on each frame.
import browser
import gpu
import graphics
import ./controls
import ./draw/camera { Camera }
import ./draw/scene { Scene }
import ./sim/lot { tick }
import ./sim/world { World }

var screen: HTMLCanvasElement? = none
var has_gpu: Bool? = none

// A browser may take its GPU away, as after a long sleep, and then have none for a while.
task find_gpu {
  loop {
    @has_gpu = await gpu.start()
    if @has_gpu == true {
      await gpu.lost()
      @has_gpu = none
    }

    await sleep(2s)
  }
}

task play {
  run while @screen is some(canvas)

  var world = World(1), camera = Camera(world)
  scenery = Scene(world)
  var last_frame = await Window.next_frame(), unspent = tick / 4
  loop {
    now = await Window.next_frame()

    // Steps are all the same length. A hidden tab gets no frames, so the gap is limited.
    gap = F32(now - replace(edit last_frame, now)) / 1000
    if @has_gpu != true { continue }
    unspent = min(unspent + gap, 4.25 * tick)
    graphics.resize_to_display(canvas)
    aspect = F32(canvas.width) / F32(max(canvas.height, 1))
    while unspent >= tick {
      world.step(controls.input(camera.frame(aspect)))
      camera.follow(world)
      unspent -= tick
    }

    scenery.draw(canvas, world, camera.frame(aspect))
  }
}

view Page() {
  <main on.keydown={controls.press(event)} on.keyup={controls.release(event)}>
    <canvas
      role="img"
      aria-label="Saucers parking on a dusty moon, which is cut away to show its colored layers of soil."
      on.mount={@screen = element}
      on.pointerdown={controls.grab(event)}
      on.pointermove={controls.drag(event)}
      on.pointerup={controls.let_go()}
      on.pointercancel={controls.let_go()}
    ></canvas>
    if @has_gpu == false { <p>"This page needs WebGPU."</p> }
  </main>
}
