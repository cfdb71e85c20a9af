// "Park it", which skips the wait.
import shading { vec2 }
import test_tabs { BoundingBox, BrowserTab, becomes_true, css, wait }
import ../game { Game, waited_out }
import ./hands { flying_keys, hold_at, underground }
import ./tabs {
  expect_free_play, expect_second_ship, gauge, has_park_button, job_figure, job_figures, on_card,
  open_page, stars_shown, start_job, status,
}
import ./twins {
  canvas_of, fly_until, fly_until_landed, in_window, job_twin, land_first_ship, opened_twin,
  park_quickly,
}

with test_tabs

// The panel has just said "Landed".
fn expect_full_wait(tab: BrowserTab) {
  wait(2400ms)
  expect status(tab) == "Landed"
  wait(150ms)
  expect status(tab) == "Waiting for you"
}

test "Park it brings the review and the next ship at once, and Space then fires its engine" {
  set_time_limit(12m)
  tab = open_page()
  land_first_ship(tab)
  tab.resize(1200, 750)
  expect tab.texts(css(".park-it kbd")) == ["Enter"]
  tab.click("Park it")
  wait(100ms)
  expect_second_ship(tab)

  // With its engine on, the newcomer only sinks toward its ceiling.
  tab.key_down("space")
  wait(2s)
  tab.key_up("space")
  wait(50ms)
  expect status(tab) == "You're flying" and gauge(tab, "Descent") == "0.2 m/s"
  expect job_figure(tab, "Ship") == "2 of 6"
}

test "Park it is no use in the air or under the autopilot, and the wait is as long as ever" {
  set_time_limit(12m)
  tab = open_page()
  start_job(tab)
  var twin = job_twin()
  fly_until(
    tab,
    edit twin,
    :deft,
    game => game.world.arriving().ship.clearance(game.world.lot) < 10,
  )
  expect not has_park_button(tab)
  tab.key_down("enter")
  fly_until_landed(tab, edit twin, :deft)
  expect has_park_button(tab)

  // It's still held, and repeats, even with the focus on the button.
  tab.key_repeat("enter")
  tab.focus("Park it")
  tab.key_repeat("enter")
  tab.key_up("enter")
  expect_full_wait(tab)
  expect_second_ship(tab)

  tab.press("enter")
  twin = waited_out(twin)
  steps = twin.world.steps
  while not twin.world.arriving().landing.counts() { twin.step(:idle) }
  wait(50ms * ((twin.world.steps - steps) / 3 - 10))
  expect status(tab) == "On autopilot"
  while status(tab) != "Landed" { wait(50ms) }
  expect not has_park_button(tab)
  tab.press("enter")
  expect_full_wait(tab)
  expect job_figures(tab) == ["1", "3 of 6", "3 of 8", "0 of 3"]
}

test "in free play, Enter presses Park it for a ship that came down hard" {
  set_time_limit(12m)
  tab = open_page()
  wait(100ms)
  for (key, time) in [("down", 600ms), ("up", 300ms)] {
    tab.key_down(key)
    wait(time)
    tab.key_up(key)
  }

  expect becomes_true(5s, () => status(tab) == "Landed")
  expect gauge(tab, "Leg strain") == "70%"
  tab.press("enter")
  wait(100ms)
  expect tab.is_visible("★★☆ Zib's runabout came down hard.")
  expect stars_shown(tab) == "★ 2" and status(tab) == "Waiting for you"
}

test "a ship that was taken over 50 cm up has Park it, and earns no stars" {
  set_time_limit(12m)
  tab = open_page()
  var twin = opened_twin()
  steps = twin.world.steps
  while twin.world.arriving().ship.clearance(twin.world.lot) > 0.5 { twin.step(:idle) }
  wait(1s * (twin.world.steps - steps) / 60)
  tab.key_down("down")
  wait(50ms)
  expect status(tab) == "Too low for stars"
  expect becomes_true(5s, () => status(tab) == "Landed")
  tab.click("Park it")
  wait(100ms)
  expect tab.is_visible("★★☆ Zib's runabout sandblasted the neighbors.")
  expect stars_shown(tab) == "★ 0" and status(tab) == "Waiting for you"
}

test "no flying key presses Park it, even when it has the focus, and Enter then does" {
  set_time_limit(12m)
  tab = open_page()
  land_first_ship(tab)
  for key in flying_keys {
    tab.press_in("Park it", key)
    wait(50ms)
    expect status(tab) == "Landed"
  }

  tab.press_in("Park it", "enter")
  wait(100ms)
  expect_second_ship(tab)
  expect tab.is_focused(css("canvas"))
}

test "Enter presses the button that has been tabbed to, and not Park it" {
  set_time_limit(12m)
  tab = open_page()
  land_first_ship(tab)
  expect has_park_button(tab)
  tab.press_in("Quit", "enter")
  expect_free_play(tab)
  expect tab.count(css(".toast")) == 0
}

test "a finger that was already down doesn't press Park it, and a second finger does" {
  set_time_limit(12m)
  tab = open_page()
  start_job(tab)
  var twin = job_twin()
  fly_until(tab, edit twin, :deft, game => game.can_park())
  expect has_park_button(tab) and status(tab) != "Landed"
  button = tab.bounding_box("Park it")

  // The finger is below the ground, so it asks for no thrust.
  hold_at(tab, :finger, underground)
  expect becomes_true(2s, () => status(tab) == "Landed")
  tab.finger_move(css("canvas"), button.x + 20, button.y + 20)
  tab.finger_up()
  wait(100ms)
  expect status(tab) == "Landed"

  hold_at(tab, :finger, underground)
  tab.finger_down("Park it", 20, 20, finger: 2)
  wait(100ms)
  expect_second_ship(tab)
}

// A box round all that's drawn of the arriving ship.
fn box_round_ship(tab: BrowserTab, twin: Game) -> BoundingBox {
  (ship, canvas) = (twin.world.arriving().ship, canvas_of(tab))
  corner = vec2(-ship.model.radius, ship.model.stature())
  (left, top) = in_window(ship.at + corner, canvas, twin)
  (right, bottom) = in_window(ship.at - corner, canvas, twin)
  BoundingBox { x: left, y: top, width: right - left, height: bottom - top }
}

const panels = "header, .ship, .job, footer"

test "on a phone either way up, Park it is in reach and in the clear, and two taps use one turn" {
  set_time_limit(12m)
  (width, height) = each((390, 800), (800, 360))
  tab = open_page(width: width, height: height)
  start_job(tab)
  var twin = job_twin()
  others = tab.bounding_boxes(css("canvas, header, .ship, .job, .actions button"))
  fly_until_landed(tab, edit twin, :deft)
  expect tab.bounding_boxes(css("canvas, header, .ship, .job, .actions button")) == others

  button = tab.bounding_box("Park it")
  expect 0 <= button.x and button.x + button.width <= F64(width) and button.height >= 44
  expect button.y > F64(height) * 0.6 and button.y + button.height <= F64(height)
  expect not tab.bounding_boxes(css(panels)).any(panel => panel.overlaps(button))
  expect not box_round_ship(tab, twin).overlaps(button)

  // The second tap finds the picture where the button was.
  for (target, x, y) in [("Park it", 5.0, 5.0), (css("canvas"), button.x + 5, button.y + 5)] {
    tab.finger_down(target, x, y)
    wait(100ms)
    tab.finger_up()
    wait(100ms)
  }

  expect_second_ship(tab)

  // Half a second after the first tap has lifted, a press there is meant for the ship.
  wait(250ms)
  tab.finger_down(css("canvas"), button.x + 5, button.y + 5)
  wait(100ms)
  expect status(tab) == "You're flying"
}

type Press = held_enter | double_tap

test "the press of Park it that ends a shift doesn't answer its card, and a fresh one does" {
  set_time_limit(20m)
  (tab, press) = (open_page(width: 320, height: 640), each(Press.all))
  start_job(tab)
  var twin = job_twin()
  park_quickly(tab, edit twin, 5)
  fly_until_landed(tab, edit twin, :neat)
  if press == :held_enter { hold_enter_on_card(tab) } else { tap_twice_on_card(tab) }
  twin.park()
  stars = twin.world.player_stars
  expect on_card(tab)[..2] == ["Shift 1 · Ship 6 of 6", "Shift done"]
  expect tab.texts(css("dialog dd")) == ["{stars} of 8", "0 of 3", "{stars}"]
  expect tab.count(css("dialog li")) == 6 and not has_park_button(tab)

  if press == :held_enter { tab.press("enter") } else { tab.tap("Next shift") }
  wait(100ms)
  expect job_figures(tab) == ["2", "1 of 6", "0 of 10", "0 of 3"]
  expect status(tab) == "Waiting for you"
}

// It's held for three seconds, the last with Shift too, and with the focus on the second button.
fn hold_enter_on_card(tab: BrowserTab) {
  tab.key_down("enter")
  for repeat in 0..12 {
    wait(250ms)
    if repeat == 8 { tab.key_down("shift") }
    if repeat == 10 { tab.focus(css("dialog button", text: "Quit")) }
    tab.key_repeat("enter")
  }

  tab.key_up("enter")
  tab.key_up("shift")
  tab.focus("Next shift")
}

fn tap_twice_on_card(tab: BrowserTab) {
  button = tab.bounding_box("Park it")
  tab.tap("Park it")
  wait(200ms)

  // In this window, the card's second button comes up where "Park it" was.
  quit = tab.bounding_box(css("dialog button", text: "Quit"))
  expect quit.overlaps(button)
  (x, y) = (max(button.x - quit.x, 0) + 2, max(button.y - quit.y, 0) + 2)
  tab.finger_down(css("dialog button", text: "Quit"), x, y)
  tab.finger_up()
  wait(400ms)
}
