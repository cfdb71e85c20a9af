import shading { Camera2d, Vec2, vec2 }
import test_tabs {
  BoundingBox, BrowserTab, TestColor, becomes_true, css, open_blank_tab, open_tab, role, wait,
}
import ./game { Style, keys_to_hold, run, waited_out }
import ./readout { Ledger }
import ./sim/ship { Command, Ship }
import ./sim/visitor { Input }

with test_tabs

const window_width = 640
const window_height = 400

fn open_with_gpu() -> BrowserTab {
  tab = open_blank_tab()
  tab.add_gpu()
  tab.resize(window_width, window_height)
  tab.visit("/")
  wait(50ms)
  tab
}

// A test keeps a twin of the page's game, which says where to look. Given the same input, the two
// take the same steps.
fn opened_twin() -> Game {
  var twin = Game(1)
  run(edit twin, :idle, 0.05)
  twin
}

// These tests only read the panels, so they draw nothing.
fn open_undrawn() -> BrowserTab {
  tab = open_with_gpu()
  tab.set_gpu_drawing(false)
  tab
}

// Lets 0.3 s pass, and expects that the page's game had this input. Any other would move the
// exhaust, and so change the count of grains.
fn expect_input(tab: BrowserTab, edit twin: Game, input: fn(Camera2d) -> Input) {
  wait(300ms)
  for _ in 0..18 { twin.step(input(twin.frame())) }
  readout = Readout(twin.world)
  Ledger { loosened, landed, airborne, gone } = readout.ledger
  expect tab.texts(css("h2 small")) == [readout.status]
  expect tab.texts(css(".gauge dd:not(.bar)")) == readout.gauges.map(gauge => gauge.value)
  expect tab.texts(css(".ledger b")) == [loosened, landed, airborne, gone].map(n => n.with_commas())
}

fn keys(thrust: F32, steer: F32) -> Input { :keys(Command { thrust, steer }) }

fn toward(frame: Camera2d, x: F32, y: F32) -> Input {
  :toward(frame.top_left + vec2(x / window_width, y / window_height) * frame.size)
}

type Hold = key | mouse | finger

// A place that's well under the ground leads the ship down, and then asks for no thrust.
fn take_hold(tab: BrowserTab, hold: Hold) {
  match hold {
    :key => tab.key_down("s")
    :mouse => {
      tab.point_at(css("canvas"), 320, 390)
      tab.pointer_down()
    }
    :finger => tab.finger_down(css("canvas"), 320, 390)
  }
}

test "a browser with no GPU is told so" {
  expect open_tab("/").is_visible("This page needs WebGPU.")
}

// ## The job

// Presses a button that starts a job, and lets it take six steps. Each frame then takes three.
fn start_job(tab: BrowserTab, button: Str) {
  tab.set_frame_rate(20)
  wait(100ms)
  tab.click(button)
  wait(100ms)
}

fn expect_free_play(tab: BrowserTab) {
  expect becomes_true(1s, () => tab.count(css(".job")) == 0)
  expect tab.texts(css("button")) == ["Take the job", "New lot"]
  expect tab.is_visible("On autopilot") and tab.texts(css(".stars")) == ["★ 0"]
}

// ## The card

fn open_job() -> BrowserTab {
  tab = open_undrawn()
  start_job(tab, "Take the job")
  tab
}

// Drops three ships, and does `at_last` while the third lies broken.
fn wreck_three(tab: BrowserTab, at_last: fn()) {
  for turn in 1..=3 {
    expect tab.texts(css(".job dd"))[3] == "{turn - 1} of 3"
    tab.key_down("s")
    expect becomes_true(10s, () => tab.is_visible("Legs broken"))
    tab.key_up("s")
    if turn == 3 { at_last() }
    expect becomes_true(3s, () => not tab.is_visible("Legs broken"))
  }
}

// The twin of a job that `start_job` has just started.
fn job_twin() -> Game {
  var twin = Game.for_job()
  run(edit twin, :idle, 0.1)
  twin
}

fn keys_for(input: Input) -> List<Text> {
  :keys(command) = input else return []
  var names = List<Text>()
  if command.thrust > 0 { names.push("up") }
  if command.steer != 0 {
    names.push(if command.steer > 0 { "right" } else { "left" })
  }

  if names.is_empty() { ["down"] } else { names }
}

// Flies this many ships with the page's keys, which it chooses by watching the twin. Each wait is
// slow, so the twin runs ahead until the keys have to change.
fn fly(tab: BrowserTab, edit twin: Game, style: Style, ships: Int) {
  last = twin.world.reviewed + ships
  fly_until(tab, edit twin, style, game => game.world.reviewed >= last)
}

fn fly_until(tab: BrowserTab, edit twin: Game, style: Style, is_done: fn(Game) -> Bool) {
  var held = List<Text>()
  while not is_done(twin) {
    input = keys_to_hold(twin.world, style)
    wanted = keys_for(input)
    for key in held.filter(key => not wanted.has(key)) { tab.key_up(key) }
    for key in wanted.filter(key => not held.has(key)) { tab.key_down(key) }
    held = wanted
    var frames = 0
    while not is_done(twin) and keys_to_hold(twin.world, style) == input {
      run(edit twin, input, 0.05)
      frames += 1
    }

    wait(50ms * frames)
  }

  for key in held { tab.key_up(key) }
}

fn grains_shown(tab: BrowserTab) -> List<Text> { tab.texts(css(".ledger b")) }

// ## Skipping the wait

fn status(tab: BrowserTab) -> List<Text> { tab.texts(css("h2 small")) }

fn has_park_button(tab: BrowserTab) -> Bool { tab.count(role(:button, "Park it")) == 1 }

fn fly_until_landed(tab: BrowserTab, edit twin: Game, style: Style) {
  fly_until(tab, edit twin, style, game => game.world.arriving().landing.counts())
  expect status(tab) == ["Landed"]
}

// A job whose first ship has just landed, well enough for three stars.
fn open_landed() -> BrowserTab {
  tab = open_job()
  var twin = job_twin()
  fly_until_landed(tab, edit twin, :deft)
  tab
}

const perfect_review = "★★★ Zib's scooter parked perfectly."

fn expect_second_ship(tab: BrowserTab) {
  expect tab.is_visible(perfect_review) and not has_park_button(tab)
  expect tab.texts(css(".job dd")) == ["1", "2 of 6", "3 of 8", "0 of 3"]
  expect tab.has_text(css("h2"), "Yara's runabout") and status(tab) == ["Waiting for you"]
}

// Flies this many ships down, and skips the wait for each.
fn park_quickly(tab: BrowserTab, edit twin: Game, ships: Int) {
  for _ in 0..ships {
    fly_until(tab, edit twin, :neat, game => game.can_park())
    expect tab.count(css(".park-it.left")) == Int(twin.world.arriving().bay >= 6)
    tab.press("enter")
    wait(50ms)
    twin.park()
    run(edit twin, :idle, 0.05)
  }
}

// ## Toasts

fn open_sized(width: Int, height: Int) -> BrowserTab {
  tab = open_undrawn()
  tab.resize(width, height)
  tab.set_frame_rate(20)
  tab
}

// A job whose first ship has just been reviewed.
fn open_reviewed(width: Int, height: Int) -> BrowserTab {
  tab = open_sized(width, height)
  start_job(tab, "Take the job")
  var twin = job_twin()
  fly(tab, edit twin, :deft, 1)
  expect_second_ship(tab)
  tab
}

fn has_point(box: BoundingBox, x: F64, y: F64, margin: F64 = 0) -> Bool {
  -margin <= x - box.x <= box.width + margin and -margin <= y - box.y <= box.height + margin
}

fn middle_of(box: BoundingBox) -> (F64, F64) { (box.x + box.width / 2, box.y + box.height / 2) }

type Hand = mouse | finger

// Presses whatever is at this place in the window.
fn hold_at(tab: BrowserTab, hand: Hand, at: (F64, F64)) {
  target = if tab.count(css("dialog")) > 0 { css("dialog") } else { css("body") }
  box = tab.bounding_box(target)
  if hand == :mouse {
    tab.point_at(target, at.0 - box.x, at.1 - box.y)
    tab.pointer_down()
  } else {
    tab.finger_down(target, at.0 - box.x, at.1 - box.y)
  }
}

fn press_at(tab: BrowserTab, hand: Hand, at: (F64, F64), time: Duration) {
  hold_at(tab, hand, at)
  wait(time)
  if hand == :mouse { tab.pointer_up() } else { tab.finger_up() }
}

test "a finger on a toast brakes the falling ship" {
  set_time_limit(12m)
  tab = open_reviewed(800, 360)
  wait(1s)
  press_at(tab, :finger, (620, 100), 500ms)
  wait(1s)
  expect has_point(tab.bounding_box(css(".toast")), 620, 170)
  hold_at(tab, :finger, (620, 170))
  wait(2s)
  gauges = tab.texts(css(".gauge dd:not(.bar)"))
  expect tab.has_text(css("h2"), "Yara's runabout") and gauges[1] == "0%"
  expect gauges[0].cut(' ').0.to_float() is some(descent) and descent < 2
}

test "the mouse on a toast takes the waiting ship over, and the toast goes on time" {
  set_time_limit(12m)
  tab = open_reviewed(1200, 700)
  wait(500ms)
  hold_at(tab, :mouse, middle_of(tab.bounding_box(css(".toast"))))
  wait(4400ms)
  expect status(tab) == ["You're flying"] and tab.is_visible(perfect_review)
  wait(200ms)
  expect not tab.is_visible(perfect_review)
}

// `point_at` fails if anything but its target would get a press there.
test "with a toast up, a press anywhere reaches the picture, unless it's on a button of the game" {
  set_time_limit(12m)
  tab = open_reviewed(800, 360)
  for (width, height) in [(800, 360), (390, 664), (1200, 700)] {
    tab.resize(width, height)
    wait(300ms)
    expect tab.is_visible(perfect_review)
    buttons = tab.bounding_boxes(css(".actions button"))
    for column in 0..6 {
      for row in 0..height / 36 {
        (x, y) = (F64((2 * column + 1) * width / 12), F64(row * 36 + 18))
        if buttons.any(button => has_point(button, x, y, margin: 1)) { continue }
        tab.point_at(css("canvas"), x, y)
      }
    }

    expect tab.texts(css("button")) == ["Quit"]
  }
}

// ## Second presses

// How long two presses are held, and the gap between them.
data Rhythm { first: Duration = 100ms, gap: Duration = 100ms, second: Duration = 100ms }

// Returns the place that it pressed.
fn press_twice(tab: BrowserTab, hand: Hand, button: Str, rhythm: Rhythm = Rhythm {}) -> (F64, F64) {
  at = middle_of(tab.bounding_box(button))
  press_at(tab, hand, at, rhythm.first)
  wait(rhythm.gap)
  press_at(tab, hand, at, rhythm.second)
  at
}

fn expect_unflown(tab: BrowserTab, turn: Int) {
  figures = tab.texts(css(".job dd"))
  expect status(tab) == ["Waiting for you"]
    and (figures[1], figures[3]) == ("{turn} of 6", "0 of 3")
}

test "a double click on Take the job or Next shift leaves the ship waiting" {
  set_time_limit(20m)
  tab = open_sized(1200, 700)
  _ = press_twice(tab, :mouse, "Take the job")
  wait(5s)
  expect_unflown(tab, 1)

  tab.click("Quit")
  wait(500ms)
  start_job(tab, "Take the job")
  var twin = job_twin()
  park_quickly(tab, edit twin, 6)
  wait(500ms)
  _ = press_twice(tab, :mouse, "Next shift")
  wait(5s)
  expect_unflown(tab, 1)
}

test "a double tap on Try again leaves the ship waiting, and a later tap there takes it over" {
  set_time_limit(12m)
  tab = open_sized(390, 800)
  start_job(tab, "Take the job")
  wreck_three(tab, () => {})
  at = press_twice(tab, :finger, "Try again")
  wait(700ms)
  expect_unflown(tab, 1)
  press_at(tab, :finger, at, 100ms)
  expect status(tab) == ["You're flying"]
}

test "a tap that's just too late for Park it leaves the next ship waiting" {
  set_time_limit(12m)
  tab = open_landed()
  at = middle_of(tab.bounding_box("Park it"))
  wait(2400ms)
  while has_park_button(tab) { wait(50ms) }
  wait(100ms)
  press_at(tab, :finger, at, 100ms)
  wait(5s)
  expect_unflown(tab, 2)
}

// The last has the second press come just inside its half second, and outlast that.
const rhythms = [Rhythm {}, Rhythm { first: 700ms }, Rhythm { first: 50ms, gap: 450ms, second: 2s }]

// The focus shows that no button was touched, which Enter would then press.
fn expect_one_press(tab: BrowserTab, is_on_job: Bool) {
  expect status(tab) == [if is_on_job { "Waiting for you" } else { "On autopilot" }]
  expect tab.is_focused(css("canvas")) and tab.count(css(".job")) == Int(is_on_job)
}

test "in any rhythm, a second press on any button of the panels does nothing" {
  set_time_limit(12m)
  (hand, width, height) = each((Hand.mouse, 1200, 700), (Hand.finger, 390, 800))
  tab = open_sized(width, height)
  for rhythm in rhythms {
    for button in ["Take the job", "Quit", "New lot"] {
      _ = press_twice(tab, hand, button, rhythm)
      wait(100ms)
      expect_one_press(tab, is_on_job: button == "Take the job")

      // Another new lot would have had no time to lose a grain.
      if button != "Take the job" and rhythm.second > 1s { expect grains_shown(tab)[0] != "0" }
      wait(500ms)
    }
  }
}

test "in any rhythm, a second press on a card's button or on Park it does nothing" {
  set_time_limit(20m)
  (hand, rhythm) = each((Hand.mouse, rhythms[1]), (Hand.finger, rhythms[2]))
  tab = open_landed()
  _ = press_twice(tab, hand, "Park it", rhythm)
  expect_one_press(tab, is_on_job: true)
  for button in ["Try again", "Free play"] {
    wreck_three(tab, () => {})
    _ = press_twice(tab, hand, button, rhythm)
    expect_one_press(tab, is_on_job: button == "Try again")
  }
}

test "just after a click on a button, a press elsewhere or a key takes the ship over" {
  set_time_limit(12m)
  (tab, hold) = (open_job(), each(Hold.key, Hold.mouse, Hold.finger))
  take_hold(tab, hold)
  wait(100ms)
  expect status(tab) == ["You're flying"]
}

// ## Flying, and not pressing a button

// Where a point of the twin's arriving ship is in the window.
fn on_screen(tab: BrowserTab, edit twin: Game, point: Vec2) -> (F64, F64) {
  canvas = tab.bounding_box(css("canvas"))
  twin.aspect = F32(canvas.width / canvas.height)
  seen = (twin.world.arriving().ship.place_of(point) - twin.frame().top_left) / twin.frame().size
  (canvas.x + F64(seen.x) * canvas.width, canvas.y + F64(seen.y) * canvas.height)
}

fn is_on_a_button(tab: BrowserTab, at: (F64, F64)) -> Bool {
  tab.bounding_boxes(css("button")).any(button => has_point(button, at.0, at.1))
}

// Holds a press, and has the twin's ship led to the same place.
fn lead_at(tab: BrowserTab, edit twin: Game, hand: Hand, at: (F64, F64), frames: Int) {
  canvas = tab.bounding_box(css("canvas"))
  place = vec2(F32((at.0 - canvas.x) / canvas.width), F32((at.1 - canvas.y) / canvas.height))
  press_at(tab, hand, at, 50ms * frames)
  for _ in 0..3 * frames {
    twin.step(:toward(twin.frame().top_left + place * twin.frame().size))
  }
}

test "a press on a ship that waits under Quit takes it over, and one beside it quits" {
  set_time_limit(20m)
  tab = open_sized(667, 320)
  start_job(tab, "Take the job")
  var twin = job_twin()
  park_quickly(tab, edit twin, 6)
  tab.press("enter")
  twin.start_next_shift()
  park_quickly(tab, edit twin, 2)
  wait(3s)
  run(edit twin, :idle, 3)
  expect twin.world.arriving().bay == 7 and status(tab) == ["Waiting for you"]
  expect is_on_a_button(tab, on_screen(tab, edit twin, vec2(2, 0)))

  // These are its right rim, its dome and its left rim.
  for point in [vec2(2, 0), vec2(0, 1), vec2(-2, 0)] {
    lead_at(tab, edit twin, :finger, on_screen(tab, edit twin, point), frames: 6)
    expect status(tab) == ["You're flying"] and tab.count(css(".job")) == 1
    expect tab.texts(css(".stars")) == ["★ {twin.world.player_stars}"]
  }

  press_at(tab, :finger, (640, 24), 300ms)
  expect_free_play(tab)
}

// Free play in 800 by 360, where the third ship waits partly under "Take the job".
fn open_under_button() -> (BrowserTab, Game) {
  tab = open_sized(800, 360)
  var twin = opened_twin()
  wait(13500ms)
  run(edit twin, :idle, 13.5)
  park_quickly(tab, edit twin, 1)
  wait(3s)
  run(edit twin, :idle, 3)
  expect status(tab) == ["Waiting for you"]
  (tab, twin)
}

test "a press on a ship that waits under Take the job starts no job, and one beside it does" {
  set_time_limit(12m)
  (tab, opened) = open_under_button()
  var twin = opened
  dome = on_screen(tab, edit twin, vec2(0, 0.8))
  expect has_point(tab.bounding_box("Take the job"), dome.0, dome.1)
  is_on_ship = each(true, false)
  press_at(tab, :mouse, if is_on_ship { dome } else { (dome.0 - 30, dome.1) }, 300ms)
  wait(200ms)
  expect status(tab) == [if is_on_ship { "You're flying" } else { "Waiting for you" }]
  expect tab.count(css(".job")) == Int(not is_on_ship)
}

// A scooter's dome, its rims and its feet.
const scooter_parts = [
  vec2(0, 1.15), vec2(-0.6, 0.9), vec2(-1.55, 0), vec2(1.55, 0), vec2(-1.5, -1.3), vec2(1.5, -1.3),
]

// The last window has margins. Only the first press finds the ship waiting, so the rest are like a
// double tap's second.
test "in any window, a press on any part of the ship leads it, whichever button is there" {
  set_time_limit(12m)
  hand = each(Hand.mouse, Hand.finger)
  (tab, opened) = open_under_button()
  var twin = opened
  for (width, height) in [(568, 320), (667, 320), (800, 360), (900, 330)] {
    tab.resize(width, height)
    wait(50ms)
    run(edit twin, :idle, 0.05)
    var covered = 0
    for part in scooter_parts {
      at = on_screen(tab, edit twin, part)
      if not is_on_a_button(tab, at) { continue }
      covered += 1
      lead_at(tab, edit twin, hand, at, frames: 4)
      expect status(tab) == ["You're flying"] and tab.count(css("button:focus")) == 0
      expect tab.texts(css(".gauge dd:not(.bar)"))
        == Readout(twin.world).gauges.map(gauge => gauge.value)
    }

    expect covered > 0
  }

  // The ship has been let go.
  wait(2s)
  expect tab.texts(css(".gauge.over dt")) == ["Descent"]
}

test "after a press that slides off Quit, Space only fires the engine, and Enter quits" {
  set_time_limit(12m)
  tab = open_job()
  tab.point_at("Quit", 20, 10)
  tab.pointer_down()
  tab.point_at(css("canvas"), 320, 200)
  tab.pointer_up()
  expect tab.is_focused("Quit")

  var twin = job_twin()
  wait(2s)
  run(edit twin, :idle, 2)
  tab.key_down("space")
  wait(200ms)
  run(edit twin, keys(1, 0), 0.2)
  expect_input(tab, edit twin, _ => keys(1, 0))
  tab.key_up("space")
  wait(200ms)
  expect status(tab) == ["You're flying"] and tab.count(css(".job")) == 1

  expect tab.is_focused("Quit")
  tab.press("enter")
  expect_free_play(tab)
}

// Each of these buttons gives up the focus when it's pressed. "Park it" and a card's buttons have
// tests of their own.
test "every flying key flies the ship, and presses no button of the panels that has the focus" {
  set_time_limit(12m)
  tab = if each(true, false) { open_job() } else { open_sized(window_width, window_height) }
  buttons = tab.texts(css("button"))
  for button in buttons {
    for key in ["space", "up", "down", "left", "right", "w", "a", "s", "d"] {
      tab.focus(button)
      tab.key_down(key)
      wait(50ms)
      tab.key_repeat(key)
      tab.key_up(key)
      expect tab.is_focused(button) and status(tab) == ["You're flying"]
    }
  }
}
