// Which clicks, taps and keys count. A button is often gone before a double click's second press,
// and that one would take the next ship over and drop it, or press whichever button is there now.
import page { Rect }

const double_tap_ms = 500.0

// A thumb's second tap may miss the button by this many pixels.
const thumb_slack = 12.0

// Where a button was, in the window's pixels. `since` is on the clock of the events' time stamps.
data Shield { place: Rect, since: F64 }

var shields: List<Shield> = []

// Whether the latest press came down on a `Button`, and is that button's.
var is_on_button = false

// For half a second, a press in this place will do nothing.
pub fn shield(place: Rect, since: F64) {
  @shields.retain(earlier => since - earlier.since < double_tap_ms)
  @shields.push(Shield { place, since })
}

// Call this to claim a press as it comes down, which takes it from any `Button` that it's on.
// Returns false if the press is to do nothing.
pub fn begin(event: PointerEvent) -> Bool {
  @is_on_button = false
  event.button == 0 and not @shields.any(other => other.stops(event))
}

fn Shield.stops(self, event: PointerEvent) -> Bool {
  event.time_stamp - @since < double_tap_ms
    and -thumb_slack <= event.client_x - @place.x <= @place.width + thumb_slack
    and -thumb_slack <= event.client_y - @place.y <= @place.height + thumb_slack
}

// The box of the element whose handler has this event.
pub fn box_of(event: PointerEvent) -> Rect {
  (x, y) = (event.client_x - event.x, event.client_y - event.y)
  Rect { x, y, width: event.width, height: event.height }
}

// Call this as a key goes down or up on a button. Space is thrust, and an Enter that repeats has
// pressed something already.
pub fn allow_only_fresh_enter(event: KeyEvent) {
  if event.code == "Space" or (event.key == "Enter" and event.repeat) { event.prevent_default() }
}

// A phone may click whatever a finger lifts from, though it came down before that was there. So a
// click has to begin on the button, unless it's a key's, which has a count of 0. A press that isn't
// the button's mustn't give it the focus either, or the next Enter would press it.
pub view Button(on.choose, children: view(), ...button) {
  <button
    type="button"
    on.pointerdown={@is_on_button = begin(event)}
    on.mousedown={if not @is_on_button { event.prevent_default() }}
    on.keydown={allow_only_fresh_enter(event)}
    on.keyup={allow_only_fresh_enter(event)}
    on.click={
      if event.click_count > 0 {
        if not replace(edit @is_on_button, false) { return }
        shield(box_of(event), event.time_stamp)
      }

      on.choose()
    }
    ...
  >
    children()
  </button>
}
