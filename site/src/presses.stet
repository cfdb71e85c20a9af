// What each press does, whether it's a key's, the mouse's or a finger's. The views only pass their
// events on to here.
//
// A press on the picture flies the ship, and is kept in `controls` for as long as it's held. A
// press on a `Button` chooses it. `owner_of` has the exceptions for a pointer, and `enter_down` has
// those for Enter.
import browser
import page { Rect }
import shading { Camera2d, Vec2, direction, vec2 }
import ./controls { Controls, place_of }
import ./game { Game }
import ./sim/ship { Ship }

// ## What the game and the presses tell each other

// What the latest frame showed, which is what a press is aimed at.
data Drawn { canvas: HTMLCanvasElement, frame: Camera2d, ship: Ship, can_park: Bool }

var drawn: Drawn? = none

// The keys and the pointers that are flying the ship.
pub var controls = Controls()

// The next frame does the parking, since the game is its task's own.
var is_park_requested = false

// Call this after each frame.
pub fn aim_at(canvas: HTMLCanvasElement, game: Game) {
  ship = game.world.arriving().ship
  @drawn = Drawn { canvas, frame: game.frame(), ship, can_park: game.can_park() }
}

// It does nothing unless the latest frame had a ship to park.
pub fn request_park() {
  if @drawn?.can_park != true { return }
  @is_park_requested = true
  let_go_of_ship()
  focus_picture()
}

// Whether "Park it" has been pressed since the last call.
pub fn take_park_request() -> Bool { replace(edit @is_park_requested, false) }

// Nothing that's held will fly the ship, until it's pressed again.
pub fn let_go_of_ship() { @controls = Controls() }

// A button that has been chosen gives up the focus, or the next Enter would press it again.
pub fn focus_picture() { Window.focus("lot") }

// Call this as a review comes, while "Park it" may still be drawn. A press may be on its way to
// that. And whatever is still held was meant for the last ship, and could wreck the next.
pub fn end_arrival() {
  let_go_of_ship()
  if page.rect(".park-it") is some(place) { shield(place, window.performance.now()) }
}

// A key that's let go in another window is never reported.
task let_go_on_blur {
  loop {
    await Window.wait_for(["blur"])
    let_go_of_ship()
  }
}

// ## Keys

pub fn key_down(event: KeyEvent) { @controls.key_down(event) }

pub fn key_up(event: KeyEvent) { @controls.key_up(event) }

// Call this for an Enter that the page or a card hears. It does `choose` for their main button,
// which is "Park it" or the card's first, unless the player has moved the focus to another.
pub fn enter_down(event: KeyEvent, choose: fn()) {
  others = Window.find("button:not(.park-it, .first)", "")
  if is_stale_enter(event) or others.any(((_, has_focus)) => has_focus) { return }
  event.prevent_default()
  choose()
}

// An Enter that repeats has pressed something already.
fn is_stale_enter(event: KeyEvent) -> Bool { event.key == "Enter" and event.repeat }

// The browser would press a button that has the focus for Space, which is thrust, or for any Enter.
fn allow_only_fresh_enter(event: KeyEvent) {
  if event.code == "Space" or is_stale_enter(event) { event.prevent_default() }
}

// ## Pointers

// What a pointer can come down on.
pub type Target = picture | panel_button | card_button | park_button

// What a press is for, or none if it's to do nothing. That's settled once, as it comes down.
fn owner_of(event: PointerEvent, target: Target) -> Target? {
  if event.button != 0 or @shields.any(other => other.stops(event)) { return none }

  // A ship can wait under a button, and a press on it is then the ship's. That goes on once it has
  // been taken over, or a double tap on it would end the job.
  if target == :panel_button and is_on_ship(event) { :picture } else { target }
}

// The owner of the latest press, until that ends in a click.
var owner: Target? = none

// The pointer that pressed "Park it" and is still down, and where the button was.
var parking_pointer: (Int, Rect)? = none

// Call this for any pointer that lifts. A tap on "Park it" isn't over until then, by when the
// button has gone and can't hear it.
pub fn pointer_up(event: PointerEvent) {
  if @parking_pointer is some((id, place)) and id == event.id {
    shield(place, event.time_stamp)
    @parking_pointer = none
  }
}

// The ship may reach past the side of the picture, where there's nothing of it to press.
fn is_on_ship(event: PointerEvent) -> Bool {
  (some(seen), some(moved)) = (@drawn, on_picture(event)) else return false
  at = place_of(moved)
  0 <= at.x <= 1 and covers(seen.ship, seen.frame.top_left + at * seen.frame.size)
}

// Whether a point is on the ship as it's drawn, from its dome to its feet, or just beside it.
fn covers(ship: Ship, point: Vec2) -> Bool {
  local = (point - ship.at).rotate(direction(-ship.angle))
    / (vec2(ship.model.radius, ship.model.stature()) + 0.3)
  if local.y > 0 { local.length() <= 1 } else { local.x.abs() <= 1 and local.y >= -1 }
}

// Hands a pointer that came down on a button to the picture, which then hears it move and lift.
fn pass_to_picture(event: PointerEvent) {
  (some(seen), some(moved)) = (@drawn, on_picture(event)) else return
  seen.canvas.set_pointer_capture(event.id)
  @controls.pointer_down(moved)
}

// A button's event, as the picture would have had it.
fn on_picture(event: PointerEvent) -> PointerEvent? {
  box = try page.rect("#lot")
  (x, y) = (event.client_x - box.x, event.client_y - box.y)
  PointerEvent { ..event, x, y, width: box.width, height: box.height }
}

// The box of the element whose handler has this event.
fn box_of(event: PointerEvent) -> Rect {
  (x, y) = (event.client_x - event.x, event.client_y - event.y)
  Rect { x, y, width: event.width, height: event.height }
}

// ## Second presses
// A button is often gone before a double click's second press, and that one would take the next
// ship over and drop it, or press whichever button is there now.

const double_tap_ms = 500.0

// A thumb's second tap may miss the button by this many pixels.
const thumb_slack = 12.0

// Where a button was, in the window's pixels. `since` is on the clock of the events' time stamps.
data Shield { place: Rect, since: F64 }

var shields: List<Shield> = []

// For half a second, a press in this place will do nothing.
fn shield(place: Rect, since: F64) {
  @shields.retain(earlier => since - earlier.since < double_tap_ms)
  @shields.push(Shield { place, since })
}

fn Shield.stops(self, event: PointerEvent) -> Bool {
  event.time_stamp - @since < double_tap_ms
    and -thumb_slack <= event.client_x - @place.x <= @place.width + thumb_slack
    and -thumb_slack <= event.client_y - @place.y <= @place.height + thumb_slack
}

// ## What can be pressed

pub view Picture(...canvas) {
  <canvas
    id="lot"
    tabindex="-1"
    on.pointerdown={
      @owner = owner_of(event, :picture)
      if @owner is not none { @controls.pointer_down(event) }
    }
    on.pointermove={@controls.pointer_move(event)}
    on.pointerup={@controls.pointer_up(event)}
    on.pointercancel={@controls.pointer_up(event)}
    ...
  ></canvas>
}

pub view Button(kind: Target, on.choose, children: view(), ...button) {
  // "Park it" is chosen as a pointer comes down, since a phone makes no click while another finger
  // is leading the ship.
  fn come_down(event: PointerEvent) {
    @owner = owner_of(event, kind)
    if @owner == :picture { pass_to_picture(event) }
    if @owner == :park_button {
      @parking_pointer = (event.id, box_of(event))
      on.choose()
    }
  }

  // The others wait for the click. A phone may click whatever a finger lifts from, though it came
  // down before that was there, so the press has to be the button's own.
  fn awaits_click() -> Bool { @owner == kind and kind != :park_button }

  // A key's click has a count of 0, and always counts.
  fn click(event: PointerEvent) {
    if event.click_count > 0 {
      if not awaits_click() { return }
      @owner = none
      shield(box_of(event), event.time_stamp)
    }

    on.choose()
  }

  // Any other press mustn't give the button the focus, or the next Enter would press it.
  <button
    type="button"
    on.pointerdown={come_down(event)}
    on.mousedown={if not awaits_click() { event.prevent_default() }}
    on.click={click(event)}
    on.keydown={allow_only_fresh_enter(event)}
    on.keyup={allow_only_fresh_enter(event)}
    ...
  >
    children()
  </button>
}
