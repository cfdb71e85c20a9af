import ./draw/camera { is_in_view }
import ./readout { Readout }
import ./sim/bays { Bay }
import ./sim/job { Turn, Verdict, earning }
import ./sim/lot { steps_in }
import ./sim/review
import ./sim/world { arrange, break_one, descend_to, zib }

pub fn run(edit game: Game, input: Input, seconds: F32) {
  for _ in 0..steps_in(seconds) { game.step(input) }
}

// What the game would show in a window of this width over height.
pub fn frame_in(game: Game, aspect: F32) -> Camera2d { game.camera.frame(aspect) }

fn job_of(game: Game) -> read Job { game.job else panic("it's free play") }

fn take_turns(edit game: Game, turns: [Turn]) {
  for turn in turns {
    game.start_next_shift()
    expect not game.is_stopped()
    reviewed = game.world.reviewed
    arrange(edit game.world, turn)
    while game.world.reviewed == reviewed { game.step(:idle) }
  }
}

fn is_unmoved(before: Game, after: Game) -> Bool {
  (was, now) = (before.world, after.world)
  now.lot.soil.columns == was.lot.soil.columns
    and now.lot.soil.airborne == was.lot.soil.airborne
    and now.visitors.map(guest => guest.ship) == was.visitors.map(guest => guest.ship)
    and now.steps == was.steps
    and after.frame() == before.frame()
}

test "a shift's six arrivals are counted, and the lot stands still until the next shift" {
  var game = Game.for_job()
  take_turns(edit game, [:three, :two, :wreck, :autopilot, :two, :one])
  job = copy job_of(game)
  expect job.reviews.map(review => review.players_stars()) == [3, 2, 0, 0, 2, 1]
  expect job.reviews[3].stars() > 0
  expect (job.verdict(), job.total(), game.world.player_stars) == (Verdict.shift_done, 8, 8)

  stopped = copy game
  for _ in 0..60 * 60 { game.step(:keys(Command { thrust: 1 })) }
  expect is_unmoved(stopped, game)

  game.start_next_shift()
  expect is_unmoved(stopped, game) and game.world.lot.soil.loosened > 0
  next = copy job_of(game)
  expect (next.shift(), next.shift_stars(), next.wrecks()) == (:second, 0, 1)
  expect game.world.arriving().ship.model == :runabout and game.world.arriving().pilot.is_waiting()
  game.step(:idle)
  expect game.world.steps == stopped.world.steps + 1
}

test "a job that has ended stays stopped" {
  wrecks: List<Turn> = [:wreck, :autopilot_wreck, :wreck]
  (turns, verdict) = each((earning(7), Verdict.short_of_quota), (wrecks, Verdict.too_many_wrecks))
  var game = Game.for_job()
  take_turns(edit game, turns)
  ended = copy game
  game.start_next_shift()
  game.step(:idle)
  expect is_unmoved(ended, game) and job_of(game).verdict() == verdict
}

test "giving up uses a turn, but neither that nor towing a parked or leaving ship is a wreck" {
  var game = Game.for_job()
  take_turns(edit game, [:give_up])
  broken = [break_one(edit game.world, :parked), break_one(edit game.world, :leaving)]
  for _ in 0..150 { game.step(:idle) }
  towed = game.world.visitors.filter(guest => guest.phase == :towed)
  expect towed.map(guest => guest.number) == broken
  expect (job_of(game).turn(), job_of(game).wrecks()) == (2, 0)
}

test "free play never stops" {
  var game = Game(1)
  take_turns(edit game, List.filled(7, Turn.wreck))
  expect game.job is none and not game.is_stopped()
}

test "a ship that's flown over a leaving one comes down when its engine is cut" {
  var game = Game(1)
  run(edit game, :idle, 42.05)
  run(edit game, :keys(Command { thrust: 1, steer: -1 }), 4.5)
  leaving = game.world.visitors.filter(guest => guest.phase == :leaving).map(guest => guest.number)
  expect not leaving.is_empty()

  run(edit game, :keys(Command {}), 3)
  expect Readout(game.world).ship_name == "Gorp's scooter"
  expect game.world.arriving().ship.velocity.y < -2 and game.world.arriving().ship.strain == 0
  run(edit game, :keys(Command {}), 5)
  expect not game.world.visitors.any(guest => leaving.has(guest.number))
}

// The first ship has been thrown up and left to fall, and its wreck has just been reviewed.
fn just_wrecked() -> Game {
  var game = Game(1)
  game.aspect = 1200.0 / 700
  run(edit game, :keys(Command { thrust: 1 }), 1.5)
  game = waited_out(game)
  expect game.world.latest_review?.outcome == :wrecked
  game
}

fn is_newcomer_in_view(game: Game) -> Bool { is_in_view(game.world.arriving().ship, game.frame()) }

test "the camera stays on a wreck for a while, and then finds the next ship" {
  var game = just_wrecked()
  run(edit game, :idle, 2)
  expect is_in_view(game.world.visitors[zib].ship, game.frame())
  newcomer = game.world.arriving().ship
  expect newcomer.at.y - newcomer.model.stature() > game.frame().top_left.y
  run(edit game, :idle, 1.5)
  expect is_newcomer_in_view(game)
}

test "the camera leaves a wreck at once for a ship that the player is flying" {
  var game = just_wrecked()
  run(edit game, :keys(Command { thrust: 1 }), 1.5)
  expect is_newcomer_in_view(game)
}

// ## A player who has only the keys

// `braking` is the share of the engine's spare power that it counts on, and `cut` is the height at
// which it lets go.
pub table Style | braking: F32 | cut: F32 | is_in_marked_bay: Bool {
  neat          | 0.85         | 0.2      | true
  deft          | 0.85         | 0.6      | true
  sloppy        | 0.05         | 1.6      | false
}

// Crosses high up to a bay, falls, and brakes.
pub fn keys_to_hold(world: World, style: Style) -> Input {
  ship = world.arriving().ship
  clearance = ship.clearance(world.lot)
  if clearance < style.cut { return :idle }
  bay = if style.is_in_marked_bay { world.arriving().bay } else { other_free_bay(world) }
  way = bays.middle_of(bay) - ship.at.x
  lacking = (way * 0.7).clamp(-6, 6) - ship.velocity.x
  braking = 2 * (ship.model.power - 2) * style.braking
  room = if way.abs() > 1.5 { ship.at.y - 14 } else { clearance }
  is_too_fast = room < 0 or -ship.velocity.y > (1 + braking * room).sqrt()
  command = Command {
    thrust: if is_too_fast { 1 } else { 0 },
    steer: if clearance < 1 or lacking.abs() < 0.25 { 0 } else if lacking > 0 { 1 } else { -1 },
  }

  if command == Command {} and world.arriving().is_flown_by_player() {
    :idle
  } else {
    :keys(command)
  }
}

fn other_free_bay(world: World) -> Bay {
  for bay in 0..bays.bay_count {
    is_taken =
      world.visitors.any(guest => guest.phase == :parked and bays.nearest(guest.ship.at.x) == bay)
    if bay != world.arriving().bay and not is_taken { return bay }
  }

  panic("no other bay is free")
}

test "a job can be won in about five minutes, changing keys 15 times a second" {
  set_time_limit(6m)
  var game = Game.for_job()
  for _ in 0..5 {
    game.start_next_shift()
    while not game.is_stopped() {
      held = keys_to_hold(game.world, :neat)
      for _ in 0..4 { game.step(held) }
    }
  }

  expect job_of(game).verdict() == :valet_of_the_month and 240 < game.world.seconds() < 360
  expect job_of(game).total() == game.world.player_stars
}

// ## Skipping the wait

// Flies the arriving ship with the keys, until it's down or its arrival is over.
fn touch_down(edit game: Game, style: Style) {
  reviewed = game.world.reviewed
  while not game.can_park() and game.world.reviewed == reviewed {
    game.step(keys_to_hold(game.world, style))
  }
}

// Presses nothing until the next review.
pub fn waited_out(take game: Game) -> Game {
  reviewed = game.world.reviewed
  while game.world.reviewed == reviewed { game.step(:idle) }
  game
}

// Parks the ship, and expects just what waiting would have brought.
fn expect_only_time_saved(edit game: Game) {
  (waited, frame) = (waited_out(game), game.frame())
  game.park()
  expect is_unmoved(Game { ..waited, camera: game.camera }, game) and game.frame() == frame
  expect game.world.latest_review == waited.world.latest_review and game.job == waited.job
  expect game.world.player_stars == waited.world.player_stars
  expect game.world.arriving().pilot.is_waiting() and not game.can_park()
}

test "whenever each of six ships is parked, the lot and the review are those that waiting gives" {
  set_time_limit(6m)
  (is_job, delay) = (each(true, false), each(0, 70, 190))
  var game = if is_job { Game.for_job() } else { Game(2) }
  for turn in 1..=6 {
    touch_down(edit game, :neat)
    for _ in 0..delay { game.step(:idle) }
    while not game.can_park() { game.step(:idle) }
    expect_only_time_saved(edit game)
    game.park()
    expect game.world.reviewed == turn
  }

  expect game.is_stopped() == is_job
}

test "spray that's still in the air when a ship is parked costs its star" {
  var game = Game.for_job()
  touch_down(edit game, :neat)
  expect game.world.arriving().neighbor_hits < review.forgiven_hits(:scooter)
  game.park()
  expect game.world.latest_review?.summary() == "★★☆ Zib's scooter sandblasted the neighbors."
}

test "parking a landed ship uses one turn, and skips two and a half seconds" {
  (turn, said) = each(
    (Turn.three, "★★★ Zib's scooter parked perfectly."),
    (Turn.two, "★★☆ Zib's scooter came down hard."),
  )

  var game = Game.for_job()
  arrange(edit game.world, turn)
  while not game.world.arriving().landing.counts() { game.step(:idle) }
  landed = game.world.seconds()
  expect_only_time_saved(edit game)
  expect (game.world.seconds() - landed).is_near(2.5, 0.02)
  expect game.world.latest_review?.summary() == said
  expect (job_of(game).turn(), job_of(game).shift_stars()) == (2, turn.stars)
}

test "parking a shift's sixth ship for 3 stars, on top of 9, stops the lot with 12" {
  var game = Game.for_job()
  take_turns(edit game, [:three, :two, :two, :one, :one])
  arrange(edit game.world, :three)
  while not game.world.arriving().landing.counts() { game.step(:idle) }
  expect_only_time_saved(edit game)
  expect (job_of(game).verdict(), job_of(game).shift_stars()) == (Verdict.shift_done, 12)
  expect_no_parking(edit game)
}

test "parking cuts an engine that's still burning, whether or not the landing counts yet" {
  var game = Game.for_job()
  arrange(edit game.world, :three)
  for _ in 0..each(20, 120) { game.step(:idle) }
  for _ in 0..20 { game.step(:keys(Command { thrust: 0.2 })) }
  expect game.can_park() and game.world.arriving().ship.throttle > 0.1
  expect_only_time_saved(edit game)
}

test "a ship that was taken over too low can be parked, for no stars" {
  var game = Game(1)
  descend_to(edit game.world, 0.5)
  game.step(:keys(Command {}))
  touch_down(edit game, :neat)
  expect_only_time_saved(edit game)
  expect game.world.latest_review?.stars() == 2 and game.world.player_stars == 0
}

fn expect_no_parking(edit game: Game) {
  before = copy game
  expect not game.can_park()
  game.park()
  expect is_unmoved(before, game)
  expect game.world.arriving().player_idle == before.world.arriving().player_idle
}

test "a ship can't be parked at any step of the autopilot's landing, or of a fall and a wreck" {
  set_time_limit(6m)
  (input, outcome) = each((Input.idle, "sandblasted"), (Input.keys(Command {}), "is wrecked"))
  var game = Game(1)
  for _ in 0..90 {
    game.step(if input == :idle { :idle } else { :keys(Command { thrust: 1 }) })
  }

  while game.world.reviewed == 0 {
    expect_no_parking(edit game)
    game.step(input)
  }

  expect (game.world.latest_review?.summary() else "").contains(outcome)
}

// This one stands on one foot for several seconds, before it settles on both again.
test "a ship that tips off a foot isn't parked early, and is still the player's after the skip" {
  var game = Game(1)
  run(edit game, :idle, 3)
  run(edit game, :keys(Command { thrust: 1, steer: 1 }), 0.9)
  run(edit game, :keys(Command { steer: 1 }), 1)
  while not game.can_park() { game.step(:idle) }

  var tipped = copy game
  for _ in 0..120 { tipped.step(:idle) }
  expect Readout(tipped.world).status == "A foot is up"
  expect_no_parking(edit tipped)

  pressed = copy game.world
  game.park()
  expect game.world.steps == pressed.steps + 480 and game.world.arriving().is_players_landing()
  expect game.world.reviewed == 0 and game.world.player_stars == pressed.player_stars
  expect_only_time_saved(edit game)
}
