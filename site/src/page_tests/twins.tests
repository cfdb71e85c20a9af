// A test keeps a twin of the page's game, which says where to look and what to press. Given the
// same input, the two take the same steps.
import shading { Camera2d, Vec2, vec2 }
import test_tabs { BoundingBox, BrowserTab, css, wait }
import ../game { Game, Style, frame_in, keys_to_hold, run }
import ../readout { Ledger, Readout }
import ../sim/lot { steps_in }
import ../sim/ship { Command }
import ../sim/visitor { Input }
import ./hands { Point }
import ./tabs { gauges, grains_shown, skip, start_job, status }

// The twin of a page that `open_page` has just opened.
pub fn opened_twin() -> Game {
  var twin = Game(1)
  run(edit twin, :idle, 0.05)
  twin
}

// The twin of a job that `start_job` has just started.
pub fn job_twin() -> Game {
  var twin = Game.for_job()
  run(edit twin, :idle, 0.1)
  twin
}

fn seconds_in(time: Duration) -> F32 { F32(time.ms()) / 1000 }

pub fn keys(thrust: F32, steer: F32) -> Input { :keys(Command { thrust, steer }) }

// Lets time pass on the page and for its twin, which gets the input that the page should have.
pub fn wait_with(edit twin: Game, time: Duration, input: Input = :idle) {
  wait(time)
  run(edit twin, input, seconds_in(time))
}

// The same, in a tab that's drawn.
pub fn skip_with(tab: BrowserTab, edit twin: Game, time: Duration, input: Input = :idle) {
  skip(tab, time)
  run(edit twin, input, seconds_in(time))
}

// ## Comparing the two

pub fn expect_same_gauges(tab: BrowserTab, twin: Game) {
  expect gauges(tab) == Readout(twin.world).gauges.map(gauge => gauge.value)
}

// Any other input than the twin's would move the exhaust, and so change the count of grains.
pub fn expect_same_panels(tab: BrowserTab, twin: Game) {
  readout = Readout(twin.world)
  Ledger { loosened, landed, airborne, gone } = readout.ledger
  expect status(tab) == readout.status
  expect_same_gauges(tab, twin)
  expect grains_shown(tab) == [loosened, landed, airborne, gone].map(n => n.with_commas())
}

// Lets 0.3 s pass, and expects that the page's game had this input.
pub fn expect_input(tab: BrowserTab, edit twin: Game, input: Input) {
  wait_with(edit twin, 300ms, input: input)
  expect_same_panels(tab, twin)
}

// ## The world and the window

pub fn canvas_of(tab: BrowserTab) -> BoundingBox { tab.bounding_box(css("canvas")) }

fn frame_on(canvas: BoundingBox, twin: Game) -> Camera2d {
  frame_in(twin, F32(canvas.width / canvas.height))
}

pub fn in_window(place: Vec2, canvas: BoundingBox, twin: Game) -> Point {
  frame = frame_on(canvas, twin)
  share = (place - frame.top_left) / frame.size
  (canvas.x + F64(share.x) * canvas.width, canvas.y + F64(share.y) * canvas.height)
}

fn in_world(point: Point, canvas: BoundingBox, twin: Game) -> Vec2 {
  frame = frame_on(canvas, twin)
  share = vec2(F32((point.0 - canvas.x) / canvas.width), F32((point.1 - canvas.y) / canvas.height))
  frame.top_left + share * frame.size
}

// Catches the twin up with a page whose ship has been led to this point for this long.
pub fn follow(tab: BrowserTab, edit twin: Game, point: Point, time: Duration) {
  canvas = canvas_of(tab)
  for _ in 0..steps_in(seconds_in(time)) { twin.step(:toward(in_world(point, canvas, twin))) }
}

// ## Flying by the twin

fn keys_for(input: Input) -> List<Text> {
  :keys(command) = input else return []
  var names = List<Text>()
  if command.thrust > 0 { names.push("up") }
  if command.steer != 0 {
    names.push(if command.steer > 0 { "right" } else { "left" })
  }

  if names.is_empty() { ["down"] } else { names }
}

pub fn fly(tab: BrowserTab, edit twin: Game, style: Style, ships: Int) {
  last = twin.world.reviewed + ships
  fly_until(tab, edit twin, style, game => game.world.reviewed >= last)
}

// Flies with the page's keys, which it chooses by watching the twin. Each wait is slow, so the twin
// runs ahead until the keys have to change.
pub fn fly_until(tab: BrowserTab, edit twin: Game, style: Style, is_done: fn(Game) -> Bool) {
  var held = List<Text>()
  while not is_done(twin) {
    input = keys_to_hold(twin.world, style)
    wanted = keys_for(input)
    for key in held.filter(key => not wanted.has(key)) { tab.key_up(key) }
    for key in wanted.filter(key => not held.has(key)) { tab.key_down(key) }
    held = wanted
    var frames = 0
    while not is_done(twin) and keys_to_hold(twin.world, style) == input {
      run(edit twin, input, 0.05)
      frames += 1
    }

    wait(50ms * frames)
  }

  for key in held { tab.key_up(key) }
}

pub fn fly_until_landed(tab: BrowserTab, edit twin: Game, style: Style) {
  fly_until(tab, edit twin, style, game => game.world.arriving().landing.counts())
  expect status(tab) == "Landed"
}

// Takes the job and lands its first ship, well enough for three stars.
pub fn land_first_ship(tab: BrowserTab) {
  start_job(tab)
  var twin = job_twin()
  fly_until_landed(tab, edit twin, :deft)
}

// Flies this many ships down, and skips the wait for each.
pub fn park_quickly(tab: BrowserTab, edit twin: Game, ships: Int) {
  for _ in 0..ships {
    fly_until(tab, edit twin, :neat, game => game.can_park())
    expect tab.count(css(".park-it.left")) == Int(twin.world.arriving().bay >= 6)
    tab.press("enter")
    wait(50ms)
    twin.park()
    run(edit twin, :idle, 0.05)
  }
}
