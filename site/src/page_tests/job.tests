// The job, its cards and the arrow to its marked bay.
import shading { Vec2, vec2 }
import test_tabs { BrowserTab, css, role, wait }
import ../game { Game, run }
import ../sim/bays
import ./hands { expect_apart, flying_keys }
import ./tabs {
  best_shown, expect_free_play, expect_start_of_job, grains_shown, job_figures, loosened_shown,
  on_card, open_page, stars_shown, start_job, wreck_three,
}
import ./twins { canvas_of, fly, follow, in_window, job_twin, wait_with }

with test_tabs

test "a job starts afresh after a minute of free play, whatever is held, until it's quit" {
  set_time_limit(12m)
  tab = open_page()
  tab.set_frame_rate(15)
  expect_free_play(tab)
  wait(1m)
  expect loosened_shown(tab) != "0"
  tab.key_down("left")
  start_job(tab)
  expect_start_of_job(tab)

  tab.click("Quit")
  expect_free_play(tab)

  // Any sooner, and this would be a second click on "Take the job".
  wait(500ms)
  start_job(tab)
  expect_start_of_job(tab)
  tab.reload()
  wait(200ms)
  expect_free_play(tab)
}

// ## The card

const fired_for_wrecks: List<Text> = [
  "Shift 1 · Ship 3 of 6", "You're fired", "Three ships were wrecked.", "0 of 8", "3 of 3", "0",
  "Try again", "Free play",
]

test "a third wreck brings the card at once, which no flying key presses, and Enter does" {
  set_time_limit(12m)
  tab = open_page()
  start_job(tab)
  wreck_three(tab, () => tab.key_down("space"))
  expect on_card(tab) == fired_for_wrecks and tab.count(css(".toast")) == 0
  expect best_shown(tab) == [] and tab.stored_keys(:local) == []
  expect tab.texts(css("dialog li")) == ["Zib's scooter", "Yara's runabout", "Plim's scooter"].map(
    name => "☆☆☆ {name} is wrecked, and has to be towed."
  )

  tab.key_repeat("space")
  tab.key_up("space")
  for button in ["Try again", "Free play"] {
    for key in flying_keys + ["escape", "escape"] {
      tab.press_in(button, key)
      wait(100ms)
      expect on_card(tab) == fired_for_wrecks
    }
  }

  // A click on the card's words takes the focus from its buttons.
  tab.click(css("dialog h2"))
  tab.press("enter")
  wait(100ms)
  expect_start_of_job(tab)
}

test "a finger that was already down presses no button of a card, and a new one does" {
  set_time_limit(12m)
  tab = open_page()
  start_job(tab)
  wreck_three(tab, () => {})
  button = tab.bounding_box("Try again")
  tab.tap("Try again")
  wait(100ms)
  expect_start_of_job(tab)

  wreck_three(tab, () => tab.finger_down(css("canvas"), button.x + 20, button.y + 20))
  tab.finger_up()
  wait(100ms)
  expect on_card(tab) == fired_for_wrecks

  tab.press("tab")
  tab.press("enter")
  expect_free_play(tab)
}

test "five shifts on one lot, which stands still behind each card, make the valet of the month" {
  set_time_limit(100m)
  tab = open_page()
  start_job(tab)
  var twin = job_twin()

  // This player wins about two jobs in three, depending on when they start.
  wait_with(edit twin, 750ms)
  for (shift, stars, quota, total, next_quota) in [
    (1, 14, 8, 14, 10),
    (2, 16, 10, 30, 12),
    (3, 15, 12, 45, 13),
    (4, 14, 13, 59, 14),
  ] {
    fly(tab, edit twin, :neat, 6)
    expect on_card(tab) == [
      "Shift {shift} · Ship 6 of 6",
      "Shift done",
      "You met the quota.",
      "New best!",
      "{stars} of {quota}",
      "0 of 3",
      "{total}",
      "Next shift",
      "Quit",
    ]

    expect tab.count(css(".confetti")) == 0

    // Had the lot moved meanwhile, the twin's keys wouldn't land the next ships as they do.
    grains = grains_shown(tab)
    wait(5s)
    tab.press("enter")
    expect grains_shown(tab) == grains and tab.is_focused(css("canvas"))
    wait(50ms)
    twin.start_next_shift()
    run(edit twin, :idle, 0.05)
    expect job_figures(tab) == ["{shift + 1}", "1 of 6", "0 of {next_quota}", "0 of 3"]
    expect stars_shown(tab) == "★ {total}" and tab.is_visible("Waiting for you")
  }

  fly(tab, edit twin, :neat, 6)
  expect on_card(tab) == [
    "Shift 5 · Ship 6 of 6",
    "Valet of the month",
    "You met all five quotas.",
    "New best!",
    "14 of 14",
    "0 of 3",
    "73",
    "Try again",
    "Free play",
  ]

  expect tab.count(css(".confetti")) == 1
  expect loosened_shown(tab) == twin.world.lot.soil.loosened.with_commas()
  tab.click("Free play")
  expect_free_play(tab)
  tab.reload()
  wait(200ms)
  expect_free_play(tab)
  expect best_shown(tab) == ["Best 73"]
}

test "a missed quota's card has six long reviews, and fits a phone either way up" {
  set_time_limit(80m)
  tab = open_page()
  start_job(tab)
  var twin = job_twin()
  fly(tab, edit twin, :sloppy, 6)
  expect on_card(tab) == [
    "Shift 1 · Ship 6 of 6",
    "You're fired",
    "You missed the quota.",
    "New best!",
    "5 of 8",
    "0 of 3",
    "5",
    "Try again",
    "Free play",
  ]

  expect tab.texts(css("dialog li"))[..2] == [
    "★☆☆ Zib's scooter came down hard and parked in the wrong bay.",
    "☆☆☆ Yara's runabout came down hard, sandblasted the neighbors and parked in the wrong bay.",
  ]

  for (width, height) in [(390, 800), (800, 360), (320, 640), (640, 360)] {
    tab.resize(width, height)
    wait(500ms)
    parts = tab.bounding_boxes(css("dialog :is(hgroup, li, dl, button)"))
    expect_apart(parts)
    for part in parts {
      expect 0 <= part.x and part.x + part.width <= F64(width)
      expect 0 <= part.y and part.y + part.height <= F64(height)
    }

    // There would be room even if every review were as long as the longest.
    rows = tab.bounding_boxes(css("dialog li")).map(row => row.height)
    growth = rows.sum(row => (rows.max() else 0) - row)
    expect tab.bounding_box(css(".sheet")).height + growth <= F64(height - 16)
    for button in ["Try again", "Free play"] { tab.point_at(button, 20, 20) }
  }

  start_job(tab, button: "Try again")
  expect_start_of_job(tab)
  expect best_shown(tab) == ["Best 5"]
}

// ## The arrow

// Leads the ship to a place in the world, with a finger that's down and keeps inside the picture.
fn lead_to(tab: BrowserTab, edit twin: Game, place: Vec2) {
  canvas = canvas_of(tab)
  for _ in 0..20 {
    (x, y) = in_window(place, canvas, twin)
    finger = (x.clamp(0.02 * canvas.width, 0.98 * canvas.width), y)
    tab.finger_move(css("canvas"), finger.0, finger.1)
    wait(500ms)
    follow(tab, edit twin, finger, 500ms)
  }
}

test "on the job, an arrow points back to the marked bay until that's in the picture" {
  set_time_limit(12m)
  tab = open_page(width: 390, height: 800)
  start_job(tab)
  var twin = job_twin()
  bay = twin.world.arriving().bay
  expect tab.count(css(".arrow")) == 0

  tab.finger_down(css("canvas"), 195, 400)
  lead_to(tab, edit twin, vec2(bays.middle_of(bay + 3), 11))
  box = tab.bounding_box(role(:img, "The marked bay is to the left"))
  expect 0 <= box.x < 10 and 400 < box.y < 600
  lead_to(tab, edit twin, vec2(bays.middle_of(bay + 1), 11))
  expect tab.count(css(".arrow")) == 0

  // Free play has none, however far the ship goes.
  tab.finger_up()
  tab.click("Quit")
  wait(200ms)
  tab.key_down("up")
  tab.key_down("right")
  wait(7s)
  expect tab.count(css(".arrow")) == 0
}
