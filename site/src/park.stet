// The "Park it" button, and the presses that count for it.
import browser
import icons { Icon }
import page { Rect }
import ./presses
import ./readout { Edge }

// The pointer that pressed the button and is still down, and where the button was.
var held: (Int, Rect)? = none

// Call this as a review comes, while the button may still be drawn. A press may be on its way to
// it.
pub fn shield_place() {
  if page.rect(".park-it") is some(place) { presses.shield(place, window.performance.now()) }
}

// A tap isn't over until it lifts, by when the button has gone and can't hear that.
pub fn let_go(event: PointerEvent) {
  if @held is some((id, place)) and id == event.id {
    presses.shield(place, event.time_stamp)
    @held = none
  }
}

// Whether an Enter that the page hears is for "Park it", and not for a button that has the focus.
pub fn is_fresh_enter(event: KeyEvent) -> Bool {
  is_elsewhere = Window.find("button:not(.park-it)", "").any(((_, has_focus)) => has_focus)
  not event.repeat and not is_elsewhere
}

// A pointer presses it as it comes down, since a phone makes no click while another finger is
// leading the ship. So the only click that counts is a key's, which has a count of 0.
pub view ParkButton(edge: Edge, on.park) {
  <button
    type="button"
    class="park-it {edge.name}"
    aria-label="Park it"
    aria-keyshortcuts="Enter"
    on.pointerdown={
      if not presses.begin(event) { return }
      @held = (event.id, presses.box_of(event))
      on.park()
    }
    on.mousedown.prevent={}
    on.click={if event.click_count == 0 { on.park() }}
    on.keydown={presses.allow_only_fresh_enter(event)}
    on.keyup={presses.allow_only_fresh_enter(event)}
  >
    <Icon name={icons.square_parking}/>"Park it"<kbd class="wide-only">"Enter"</kbd>
  </button>
}
