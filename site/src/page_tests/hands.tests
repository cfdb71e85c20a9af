// Places in the window, and what a test presses them with.
import test_tabs { BoundingBox, BrowserTab, css, wait }

// In pixels, from the window's top left corner.
pub type Point = (F64, F64)

pub fn middle_of(box: BoundingBox) -> Point { (box.x + box.width / 2, box.y + box.height / 2) }

pub fn has_point(box: BoundingBox, at: Point, margin: F64 = 0) -> Bool {
  -margin <= at.0 - box.x <= box.width + margin and -margin <= at.1 - box.y <= box.height + margin
}

pub fn expect_apart(boxes: [BoundingBox]) {
  for index, box in boxes { expect not boxes[..index].any(other => other.overlaps(box)) }
}

// ## Pressing

pub const flying_keys: List<Text> = ["space", "up", "down", "left", "right", "w", "a", "s", "d"]

// The key is S, wherever it's told to press. That cuts the engine, much as a pointer at
// `underground` does.
pub type Hand = mouse | finger | key

// In the usual window, this place leads the ship down, and then asks for no thrust.
pub const underground: Point = (320, 390)

// A tab's steps name an element that's at the point, and count from its corner.
fn aim(tab: BrowserTab, at: Point) -> (Text, F64, F64) {
  target = if tab.count(css("dialog")) > 0 { css("dialog") } else { css("body") }
  box = tab.bounding_box(target)
  (target, at.0 - box.x, at.1 - box.y)
}

// Presses whatever is at this place in the window.
pub fn hold_at(tab: BrowserTab, hand: Hand, at: Point) {
  (target, x, y) = aim(tab, at)
  match hand {
    :mouse => {
      tab.point_at(target, x, y)
      tab.pointer_down()
    }
    :finger => tab.finger_down(target, x, y)
    :key => tab.key_down("s")
  }
}

// A hand that's held down moves, and a key repeats.
pub fn move_to(tab: BrowserTab, hand: Hand, at: Point) {
  (target, x, y) = aim(tab, at)
  match hand {
    :mouse => tab.point_at(target, x, y)
    :finger => tab.finger_move(target, x, y)
    :key => tab.key_repeat("s")
  }
}

pub fn lift(tab: BrowserTab, hand: Hand) {
  match hand {
    :mouse => tab.pointer_up()
    :finger => tab.finger_up()
    :key => tab.key_up("s")
  }
}

pub fn press_at(tab: BrowserTab, hand: Hand, at: Point, time: Duration) {
  hold_at(tab, hand, at)
  wait(time)
  lift(tab, hand)
}
