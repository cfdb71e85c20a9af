// The "Park it" button, and the presses that count for it.
import icons { Icon }
import ./readout { Edge }

const double_tap_ms = 500.0

// A thumb's second tap may miss the button by this many pixels.
const thumb_slack = 12.0

// The middle and the size of the button when a pointer pressed it, in the window's pixels.
data Tap { x: F64, y: F64, width: F64, height: F64, time_stamp: F64 }

var last_tap: Tap? = none

fn note_tap(event: PointerEvent) {
  @last_tap = Tap {
    x: event.client_x - event.x + event.width / 2,
    y: event.client_y - event.y + event.height / 2,
    width: event.width,
    height: event.height,
    time_stamp: event.time_stamp,
  }
}

// The button is gone before a second tap comes. That one would take the next ship over and drop
// it, or answer the card.
pub fn is_second_tap(event: PointerEvent) -> Bool {
  first = @last_tap else return false
  event.time_stamp - first.time_stamp < double_tap_ms
    and (event.client_x - first.x).abs() <= first.width / 2 + thumb_slack
    and (event.client_y - first.y).abs() <= first.height / 2 + thumb_slack
}

// Whether an Enter that the page hears is for "Park it", and not for a button that has the focus.
pub fn is_fresh_enter(event: KeyEvent) -> Bool {
  is_elsewhere = Window.find("button:not(.park-it)", "").any(((_, has_focus)) => has_focus)
  not event.repeat and not is_elsewhere
}

// A pointer presses it as it comes down, since a phone makes no click while another finger is
// leading the ship. So the only click that counts is a key's, which has a count of 0.
pub view ParkButton(edge: Edge, on.park) {
  <button
    type="button"
    class="park-it {edge.name}"
    aria-label="Park it"
    aria-keyshortcuts="Enter"
    on.pointerdown={
      if event.button != 0 or is_second_tap(event) { return }
      note_tap(event)
      on.park()
    }
    on.mousedown.prevent={}
    on.click={if event.click_count == 0 { on.park() }}
    on.keydown={
      if event.code == "Space" or (event.key == "Enter" and event.repeat) {
        event.prevent_default()
      }
    }
    on.keyup={if event.code == "Space" { event.prevent_default() }}
  >
    <Icon name={icons.square_parking}/>"Park it"<kbd class="wide-only">"Enter"</kbd>
  </button>
}
