// Turns the keys and the pointer into what the player wants of the ship.
import shading { Camera2d, Vec2, vec2 }
import ./sim/ship { Command }
import ./sim/visitor { Input }

type Control = thrust | left | right | cut

// Keys go by their place on the keyboard, so W, A, S and D work in any layout.
table control_for(code: Str) -> Control? {
  "ArrowUp" or "KeyW" or "Space" => :thrust
  "ArrowLeft" or "KeyA"          => :left
  "ArrowRight" or "KeyD"         => :right
  "ArrowDown" or "KeyS"          => :cut
  else                           => none
}

var held_keys = Set<Text>()

// Where the pointer is held down, from (0, 0) to (1, 1) across the window.
var held_at: Vec2? = none

pub fn press(event: KeyEvent) {
  if control_for(event.code) is none or event.ctrl or event.meta or event.alt { return }
  _ = @held_keys.add(event.code)
}

pub fn release(event: KeyEvent) { _ = @held_keys.swap_remove(event.code) }

pub fn grab(event: PointerEvent) {
  if event.button == 0 { @held_at = place_of(event) }
}

pub fn drag(event: PointerEvent) {
  if @held_at is not none { @held_at = place_of(event) }
}

pub fn let_go() { @held_at = none }

fn place_of(event: PointerEvent) -> Vec2 {
  vec2(F32(event.x / max(event.width, 1.0)), F32(event.y / max(event.height, 1.0)))
}

// A key that's let go in another window is never reported.
task let_go_on_blur {
  loop {
    await Window.wait_for(["blur"])
    @held_keys = Set()
    let_go()
  }
}

// `frame` is the part of the world that the window shows.
pub fn input(frame: Camera2d) -> Input {
  if @held_at is some(at) { return :toward(frame.top_left + at * frame.size) }
  if @held_keys.size == 0 { return :idle }
  :keys(Command { thrust: pressure(:thrust), steer: pressure(:right) - pressure(:left) })
}

fn pressure(control: Control) -> F32 {
  if @held_keys.any(code => control_for(code) == control) { 1 } else { 0 }
}
