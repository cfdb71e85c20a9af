// Which presses count, and for what.
import shading { Vec2, vec2 }
import test_tabs { BrowserTab, becomes_true, css, wait }
import ../game { Game }
import ./hands { Hand, Point, flying_keys, has_point, hold_at, middle_of, press_at, underground }
import ./tabs {
  expect_free_play, expect_second_ship, gauge, has_park_button, is_on_job, job_figure, open_page,
  perfect_review, stars_shown, start_job, status, warnings, wreck_three,
}
import ./twins {
  canvas_of, expect_input, expect_same_gauges, fly, follow, in_window, job_twin, keys,
  land_first_ship, opened_twin, park_quickly, wait_with,
}

with test_tabs

// ## Toasts

// Takes the job, and flies its first ship until that one's toast is up.
fn raise_toast(tab: BrowserTab) {
  start_job(tab)
  var twin = job_twin()
  fly(tab, edit twin, :deft, 1)
  expect_second_ship(tab)
}

test "a finger on a toast brakes the falling ship" {
  set_time_limit(12m)
  tab = open_page(width: 800, height: 360)
  raise_toast(tab)
  wait(1s)
  press_at(tab, :finger, (620, 100), 500ms)
  wait(1s)
  expect has_point(tab.bounding_box(css(".toast")), (620, 170))
  hold_at(tab, :finger, (620, 170))
  wait(2s)
  expect tab.has_text(css("h2"), "Yara's runabout") and gauge(tab, "Leg strain") == "0%"
  expect gauge(tab, "Descent").cut(' ').0.to_float() is some(descent) and descent < 2
}

test "the mouse on a toast takes the waiting ship over, and the toast goes on time" {
  set_time_limit(12m)
  tab = open_page(width: 1200, height: 700)
  raise_toast(tab)
  wait(500ms)
  hold_at(tab, :mouse, middle_of(tab.bounding_box(css(".toast"))))
  wait(4400ms)
  expect status(tab) == "You're flying" and tab.is_visible(perfect_review)
  wait(200ms)
  expect not tab.is_visible(perfect_review)
}

// `point_at` fails if anything but its target would get a press there.
test "with a toast up, a press anywhere reaches the picture, unless it's on a button of the game" {
  set_time_limit(12m)
  tab = open_page(width: 800, height: 360)
  raise_toast(tab)
  for (width, height) in [(800, 360), (390, 664), (1200, 700)] {
    tab.resize(width, height)
    wait(300ms)
    expect tab.is_visible(perfect_review)
    buttons = tab.bounding_boxes(css(".actions button"))
    for column in 0..6 {
      for row in 0..height / 36 {
        (x, y) = (F64((2 * column + 1) * width / 12), F64(row * 36 + 18))
        if buttons.any(button => has_point(button, (x, y), margin: 1)) { continue }
        tab.point_at(css("canvas"), x, y)
      }
    }

    expect tab.texts(css("button")) == ["Quit"]
  }
}

// ## Second presses

// How long two presses are held, and the gap between them.
data Rhythm { first: Duration = 100ms, gap: Duration = 100ms, second: Duration = 100ms }

// Any `key` is held between the presses. Returns the place that it pressed.
fn press_twice(
  tab: BrowserTab,
  hand: Hand,
  button: Str,
  rhythm: Rhythm = Rhythm {},
  key: Str? = none,
) -> Point {
  at = middle_of(tab.bounding_box(button))
  press_at(tab, hand, at, rhythm.first)
  if key is some(name) { tab.key_down(name) }
  wait(rhythm.gap)
  if key is some(name) { tab.key_up(name) }
  press_at(tab, hand, at, rhythm.second)
  at
}

fn expect_unflown(tab: BrowserTab, turn: Int) {
  expect status(tab) == "Waiting for you"
  expect (job_figure(tab, "Ship"), job_figure(tab, "Wrecks")) == ("{turn} of 6", "0 of 3")
}

test "a double click on Take the job or Next shift leaves the ship waiting" {
  set_time_limit(20m)
  tab = open_page(width: 1200, height: 700)
  tab.set_frame_rate(20)
  _ = press_twice(tab, :mouse, "Take the job")
  wait(5s)
  expect_unflown(tab, 1)

  tab.click("Quit")
  wait(500ms)
  start_job(tab)
  var twin = job_twin()
  park_quickly(tab, edit twin, 6)
  wait(500ms)
  _ = press_twice(tab, :mouse, "Next shift")
  wait(5s)
  expect_unflown(tab, 1)
}

test "a double tap on Try again leaves the ship waiting, and a later tap there takes it over" {
  set_time_limit(12m)
  tab = open_page(width: 390, height: 800)
  start_job(tab)
  wreck_three(tab, () => {})
  at = press_twice(tab, :finger, "Try again")
  wait(700ms)
  expect_unflown(tab, 1)
  press_at(tab, :finger, at, 100ms)
  expect status(tab) == "You're flying"
}

test "a tap that's just too late for Park it leaves the next ship waiting" {
  set_time_limit(12m)
  tab = open_page()
  land_first_ship(tab)
  at = middle_of(tab.bounding_box("Park it"))
  wait(2400ms)
  while has_park_button(tab) { wait(50ms) }
  wait(100ms)
  press_at(tab, :finger, at, 100ms)
  wait(5s)
  expect_unflown(tab, 2)
}

// The last has the second press come just inside its half second, and outlast that.
const rhythms = [Rhythm {}, Rhythm { first: 700ms }, Rhythm { first: 50ms, gap: 450ms, second: 2s }]

// Each row has a button, any key that's held between its two presses, and the status afterward. A
// key keeps Stet's own guard from dropping the second press before the game can judge it. One fresh
// lot looks like another, so ↑ takes the ship over, which a second new lot would undo. Q does
// nothing.
const double_presses: [(Str, Str?, Str); 6] = [
  ("Take the job", none, "Waiting for you"),
  ("Quit", "up", "You're flying"),
  ("New lot", "q", "On autopilot"),
  ("New lot", "up", "You're flying"),
  ("Take the job", "q", "Waiting for you"),
  ("Quit", "q", "On autopilot"),
]

test "in any rhythm, a second press on any button of the panels does nothing" {
  set_time_limit(12m)
  (hand, width, height) = each((Hand.mouse, 1200, 700), (Hand.finger, 390, 800))
  tab = open_page(width: width, height: height)
  tab.set_frame_rate(20)
  for rhythm in rhythms {
    for (button, key, said) in double_presses {
      _ = press_twice(tab, hand, button, rhythm: rhythm, key: key)
      wait(100ms)
      expect status(tab) == said
      expect tab.is_focused(css("canvas")) and is_on_job(tab) == (button == "Take the job")
      wait(500ms)
    }
  }
}

// The focus shows that no button was touched, which Enter would then press.
fn expect_one_press(tab: BrowserTab, has_job: Bool) {
  expect status(tab) == if has_job { "Waiting for you" } else { "On autopilot" }
  expect tab.is_focused(css("canvas")) and is_on_job(tab) == has_job
}

test "in any rhythm, a second press on a card's button or on Park it does nothing" {
  set_time_limit(20m)
  (hand, rhythm) = each((Hand.mouse, rhythms[1]), (Hand.finger, rhythms[2]))
  tab = open_page()
  land_first_ship(tab)
  _ = press_twice(tab, hand, "Park it", rhythm)
  expect_one_press(tab, has_job: true)
  for button in ["Try again", "Free play"] {
    wreck_three(tab, () => {})
    _ = press_twice(tab, hand, button, rhythm)
    expect_one_press(tab, has_job: button == "Try again")
  }
}

test "just after a click on a button, a press elsewhere or a key takes the ship over" {
  set_time_limit(12m)
  tab = open_page()
  start_job(tab)
  hold_at(tab, each(Hand.all), underground)
  wait(100ms)
  expect status(tab) == "You're flying"
}

test "a button's place reaches 12 pixels past its edge" {
  set_time_limit(12m)
  (below, said) = each((10.0, "Waiting for you"), (14.0, "You're flying"))
  tab = open_page(width: 1200, height: 700)
  button = tab.bounding_box("Take the job")
  start_job(tab)
  wait(100ms)
  hold_at(tab, :mouse, (middle_of(button).0, button.y + button.height + below))
  wait(1s)
  expect status(tab) == said
}

// ## The right button

test "a right click presses neither Park it nor New lot" {
  set_time_limit(12m)
  tab = open_page(width: 1200, height: 700)
  tab.key_down("down")
  expect becomes_true(6s, () => status(tab) == "Landed")
  for button in ["Park it", "New lot"] {
    tab.right_click(button)
    wait(100ms)
    expect status(tab) == "Landed" and tab.count(css(".toast")) == 0
  }

  tab.click("Park it")
  wait(100ms)
  expect tab.is_visible("★★☆ Zib's runabout came down hard.") and status(tab) == "Waiting for you"
}

// ## A ship under a button

// Where a part of the twin's arriving ship is in the window.
fn point_on_ship(tab: BrowserTab, twin: Game, part: Vec2) -> Point {
  in_window(twin.world.arriving().ship.place_of(part), canvas_of(tab), twin)
}

fn is_on_a_button(tab: BrowserTab, at: Point) -> Bool {
  tab.bounding_boxes(css("button")).any(button => has_point(button, at))
}

test "a press on a ship that waits under Quit takes it over, and one beside it quits" {
  set_time_limit(20m)
  tab = open_page(width: 667, height: 320)
  start_job(tab)
  var twin = job_twin()
  park_quickly(tab, edit twin, 6)
  tab.press("enter")
  twin.start_next_shift()
  park_quickly(tab, edit twin, 2)
  wait_with(edit twin, 3s)
  expect twin.world.arriving().bay == 7 and status(tab) == "Waiting for you"
  expect is_on_a_button(tab, point_on_ship(tab, twin, vec2(2, 0)))

  // These are its right rim, its dome and its left rim.
  for part in [vec2(2, 0), vec2(0, 1), vec2(-2, 0)] {
    at = point_on_ship(tab, twin, part)
    press_at(tab, :finger, at, 300ms)
    follow(tab, edit twin, at, 300ms)
    expect status(tab) == "You're flying" and is_on_job(tab)
    expect stars_shown(tab) == "★ {twin.world.player_stars}"
  }

  press_at(tab, :finger, (640, 24), 300ms)
  expect_free_play(tab)
}

// In free play and a window of 800 by 360, the third ship waits partly under "Take the job". This
// returns the twin, once it does.
fn wait_for_third_ship(tab: BrowserTab) -> Game {
  tab.set_frame_rate(20)
  var twin = opened_twin()
  wait_with(edit twin, 13500ms)
  park_quickly(tab, edit twin, 1)
  wait_with(edit twin, 3s)
  expect status(tab) == "Waiting for you"
  twin
}

test "a press on a ship that waits under Take the job starts no job, and one beside it does" {
  set_time_limit(12m)
  tab = open_page(width: 800, height: 360)
  twin = wait_for_third_ship(tab)
  dome = point_on_ship(tab, twin, vec2(0, 0.8))
  expect has_point(tab.bounding_box("Take the job"), dome)
  is_on_ship = each(true, false)
  press_at(tab, :mouse, if is_on_ship { dome } else { (dome.0 - 30, dome.1) }, 300ms)
  wait(200ms)
  expect status(tab) == if is_on_ship { "You're flying" } else { "Waiting for you" }
  expect is_on_job(tab) == not is_on_ship
}

// A scooter's dome, its rims and its feet.
const scooter_parts = [
  vec2(0, 1.15), vec2(-0.6, 0.9), vec2(-1.55, 0), vec2(1.55, 0), vec2(-1.5, -1.3), vec2(1.5, -1.3),
]

// The last window has margins. Only the first press finds the ship waiting, so the rest are like a
// double tap's second.
test "in any window, a press on any part of the ship leads it, whichever button is there" {
  set_time_limit(12m)
  hand = each(Hand.mouse, Hand.finger)
  tab = open_page(width: 800, height: 360)
  var twin = wait_for_third_ship(tab)
  for (width, height) in [(568, 320), (667, 320), (800, 360), (900, 330)] {
    tab.resize(width, height)
    wait_with(edit twin, 50ms)
    var covered = 0
    for part in scooter_parts {
      at = point_on_ship(tab, twin, part)
      if not is_on_a_button(tab, at) { continue }
      covered += 1
      press_at(tab, hand, at, 200ms)
      follow(tab, edit twin, at, 200ms)
      expect status(tab) == "You're flying" and tab.count(css("button:focus")) == 0
      expect_same_gauges(tab, twin)
    }

    expect covered > 0
  }

  // The ship has been let go.
  wait(2s)
  expect warnings(tab) == ["Descent"]
}

// ## Flying keys on a button

test "after a press that slides off Quit, Space only fires the engine, and Enter quits" {
  set_time_limit(12m)
  tab = open_page()
  start_job(tab)
  tab.point_at("Quit", 20, 10)
  tab.pointer_down()
  tab.point_at(css("canvas"), 320, 200)
  tab.pointer_up()
  expect tab.is_focused("Quit")

  var twin = job_twin()
  wait_with(edit twin, 2s)
  tab.key_down("space")
  wait_with(edit twin, 200ms, input: keys(1, 0))
  expect_input(tab, edit twin, keys(1, 0))
  tab.key_up("space")
  wait(200ms)
  expect status(tab) == "You're flying" and is_on_job(tab)

  expect tab.is_focused("Quit")
  tab.press("enter")
  expect_free_play(tab)
}

// Each of these buttons gives up the focus when it's pressed. "Park it" and a card's buttons have
// tests of their own.
test "every flying key flies the ship, and presses no button of the panels that has the focus" {
  set_time_limit(12m)
  tab = open_page()
  tab.set_frame_rate(20)
  if each(true, false) { start_job(tab) }
  buttons = tab.texts(css("button"))
  for button in buttons {
    for key in flying_keys {
      tab.focus(button)
      tab.key_down(key)
      wait(50ms)
      tab.key_repeat(key)
      tab.key_up(key)
      expect tab.is_focused(button) and status(tab) == "You're flying"
    }
  }
}
