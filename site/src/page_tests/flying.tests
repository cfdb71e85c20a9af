// The keys, the mouse and the fingers reach the ship, and let go of it.
import test_tabs { BrowserTab, becomes_true, css, wait }
import ../game { Game }
import ./hands { Hand, Point, hold_at, lift, move_to, underground }
import ./tabs { open_page, status }
import ./twins { expect_input, expect_same_panels, follow, keys, opened_twin }

with test_tabs

// Lets 0.3 s pass, and expects that the page's ship was led to this point.
fn expect_led_to(tab: BrowserTab, edit twin: Game, point: Point) {
  wait(300ms)
  follow(tab, edit twin, point, 300ms)
  expect_same_panels(tab, twin)
}

// Holds something down until the first ship's arrival is over, and for half a second more.
fn hold_past_first_ship(tab: BrowserTab) {
  tab.set_frame_rate(20)
  expect becomes_true(20s, () => not tab.has_text(css("h2"), "Zib's runabout"))
  wait(500ms)
}

test "every key reaches the ship" {
  set_time_limit(12m)
  tab = open_page()
  var twin = opened_twin()
  for (first, second, input) in [
    ("s", "down", keys(0, 0)),
    ("w", "left", keys(1, -1)),
    ("space", "d", keys(1, 1)),
    ("w", "down", keys(0, 0)),
    ("up", "a", keys(1, -1)),
    ("up", "s", keys(0, 0)),
    ("w", "right", keys(1, 1)),
  ] {
    tab.key_down(first)
    tab.key_down(second)
    expect_input(tab, edit twin, input)
    tab.key_up(first)
    tab.key_up(second)
  }

  expect_input(tab, edit twin, :idle)
}

test "a finger leads the ship until it lifts or is interrupted, whatever a second one does" {
  set_time_limit(12m)
  tab = open_page()
  var twin = opened_twin()
  tab.finger_down(css("canvas"), 240, 200)
  expect_led_to(tab, edit twin, (240, 200))
  tab.finger_move(css("canvas"), 400, 250)
  expect_led_to(tab, edit twin, (400, 250))

  tab.finger_down(css("canvas"), 240, 300, finger: 2)
  expect_led_to(tab, edit twin, (400, 250))
  tab.finger_up(finger: 2)
  expect_led_to(tab, edit twin, (400, 250))
  tab.finger_up()
  expect_input(tab, edit twin, :idle)

  tab.finger_down(css("canvas"), 240, 200)
  expect_led_to(tab, edit twin, (240, 200))
  tab.cancel_touch()
  expect_input(tab, edit twin, :idle)
}

test "a key or a pointer that's held is let go each time that the window loses the focus" {
  set_time_limit(12m)
  tab = open_page()
  var twin = opened_twin()
  tab.key_down("w")
  expect_input(tab, edit twin, keys(1, 0))
  tab.hide()
  tab.show()
  expect_input(tab, edit twin, :idle)

  tab.point_at(css("canvas"), 240, 200)
  tab.pointer_down()
  expect_led_to(tab, edit twin, (240, 200))
  tab.hide()
  tab.show()
  expect_input(tab, edit twin, :idle)
}

test "holding the engine cut until a ship is parked doesn't drop the next one" {
  set_time_limit(12m)
  tab = open_page()
  tab.key_down("down")
  hold_past_first_ship(tab)
  tab.key_up("down")
  wait(3s)
  expect status(tab) == "Waiting for you"
}

test "nothing that's still held flies the next ship, until it's pressed again" {
  set_time_limit(12m)
  (tab, hand) = (open_page(), each(Hand.all))
  hold_at(tab, hand, underground)
  hold_past_first_ship(tab)
  move_to(tab, hand, (322, 390))
  wait(200ms)
  expect status(tab) == "Waiting for you"

  lift(tab, hand)
  hold_at(tab, hand, underground)
  wait(200ms)
  expect status(tab) == "You're flying"
}
