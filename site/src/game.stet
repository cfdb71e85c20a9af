// One lot, with the camera that watches it.
import browser
import shading { Camera2d }
import ./draw/camera { Camera }
import ./draw/scene { Scene }
import ./sim/visitor { Input }
import ./sim/world { World }

// The world takes this many steps before it's shown, so that the first frame has an engine burning.
const head_start = 60

// `aspect` is the window's width over its height.
pub type Game { pub readonly world: World, pub aspect: F32 = 1.6, camera: Camera, scene: Scene }

pub fn Game.new(seed: u32) -> Game {
  var world = World(seed)
  for _ in 0..head_start { world.step(:idle) }
  Game { camera: Camera(world), scene: Scene(world), world }
}

// The part of the world that the window shows.
pub fn Game.frame(self) -> Camera2d { @camera.frame(@aspect) }

pub fn Game.step(edit self, input: Input) {
  @world.step(input)
  @camera.follow(@world)
}

pub fn Game.draw(self, canvas: HTMLCanvasElement) { @scene.draw(canvas, @world, @frame()) }
