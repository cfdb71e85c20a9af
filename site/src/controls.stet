// Turns the keys and the pointers that are held into what the player wants of the ship.
// presses.stet decides which of them get here.
import shading { Camera2d, Vec2, vec2 }
import ./sim/ship { Command }
import ./sim/visitor { Input }

type Control = thrust | left | right | cut

// Keys go by their place on the keyboard, so W, A, S and D work in any layout.
table control_for(code: Str) -> Control? {
  "ArrowUp" or "KeyW" or "Space" => :thrust
  "ArrowLeft" or "KeyA"          => :left
  "ArrowRight" or "KeyD"         => :right
  "ArrowDown" or "KeyS"          => :cut
  else                           => none
}

// `pointers` has the mouse or the fingers that are down, by id and in the order that they came.
// Their places run from (0, 0) to (1, 1) across the window.
pub type Controls { keys: Set<Text> = Set(), pointers: Map<Int, Vec2> = Map() }

pub fn Controls.new() -> Controls { Controls {} }

// A repeat isn't a press, or a key that's still held would come back after the page has let go.
pub fn Controls.key_down(edit self, event: KeyEvent) {
  is_shortcut = event.ctrl or event.meta or event.alt
  if control_for(event.code) is none or is_shortcut or event.repeat { return }
  _ = @keys.add(event.code)
}

pub fn Controls.key_up(edit self, event: KeyEvent) { _ = @keys.swap_remove(event.code) }

pub fn Controls.pointer_down(edit self, event: PointerEvent) {
  if event.button == 0 { @pointers[event.id] = place_of(event) }
}

pub fn Controls.pointer_move(edit self, event: PointerEvent) {
  if @pointers.has(event.id) { @pointers[event.id] = place_of(event) }
}

pub fn Controls.pointer_up(edit self, event: PointerEvent) {
  @pointers.retain((id, _) => id != event.id)
}

pub fn place_of(event: PointerEvent) -> Vec2 {
  vec2(F32(event.x / max(event.width, 1.0)), F32(event.y / max(event.height, 1.0)))
}

// `frame` is the part of the world that the window shows. The earliest finger leads.
pub fn Controls.input(self, frame: Camera2d) -> Input {
  steer = @pressure(:right) - @pressure(:left)
  if @pressure(:cut) > 0 { return :keys(Command { thrust: 0, steer }) }
  if @pointers.values().first() is some(at) { return :toward(frame.top_left + at * frame.size) }
  if @keys.size == 0 { :idle } else { :keys(Command { thrust: @pressure(:thrust), steer }) }
}

fn Controls.pressure(self, control: Control) -> F32 {
  if @keys.any(code => control_for(code) == control) { 1 } else { 0 }
}
