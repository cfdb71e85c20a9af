// What the panels and the toasts say.
import test_tabs { BrowserTab, becomes_true, css, wait }
import ./tabs {
  gauge_index, grains_shown, open_page, job_figure, skip, stars_shown, start_job, status, warnings,
  wreck_one,
}
import ./twins { expect_same_gauges, job_twin, opened_twin, park_quickly, skip_with, wait_with }

with test_tabs

test "the panels tell how the first landing goes, and a new lot starts afresh" {
  set_time_limit(12m)
  tab = open_page(is_drawn: true)
  var twin = opened_twin()
  skip_with(tab, edit twin, 3s)
  expect status(tab) == "On autopilot" and tab.has_text(css("h2"), "Zib's runabout")
  expect tab.texts(css(".gauge dt")) == ["Descent", "Leg strain", "Neighbors hit", "Hole below"]
  expect_same_gauges(tab, twin)
  expect tab.texts(css(".stress b")) == ["{twin.world.lot.stress.max() else 0} Pa"]
  expect tab.count(css(".soil-grit.yielding")) == 1

  skip_with(tab, edit twin, 11s)
  dirt = twin.world.lot.soil
  figures = [dirt.loosened, dirt.landed, dirt.airborne.size, dirt.gone.sum()]
  expect grains_shown(tab) == figures.map(figure => figure.with_commas())
  expect tab.is_visible("★★☆ Zib's runabout sandblasted the neighbors.")
  expect tab.is_visible("5 parked") and tab.is_visible("★ 0")

  tab.click("New lot")
  wait(50ms)
  expect tab.texts(css(".ledger"))
    == ["Grains blown loose: 0 = 0 landed + 0 flying + 0 off the map"]
  expect tab.count(css(".soil-clay.yielding")) == 0 and tab.is_focused(css("canvas"))
}

test "a landing that the player makes earns stars until a new lot, and the next ship waits" {
  set_time_limit(12m)
  tab = open_page(is_drawn: true)
  tab.point_at(css("canvas"), 320, 315)
  tab.pointer_down()
  skip(tab, 3s)
  tab.pointer_up()
  skip(tab, 6s)

  // The exhaust has dug away the ground under the pointer, so the ship had some way to drop.
  expect tab.is_visible("★★☆ Zib's runabout came down hard.")
  expect stars_shown(tab) == "★ 2" and tab.is_visible("Waiting for you")

  tab.click("New lot")
  wait(50ms)
  expect stars_shown(tab) == "★ 0"
}

test "the gauge warns when the ship is steered into the camper" {
  set_time_limit(12m)
  tab = open_page()
  tab.key_down("left")
  tab.key_down("up")
  wait(500ms)
  tab.key_up("up")
  expect not warnings(tab).has("Neighbors hit")
  wait(1200ms)
  expect warnings(tab).has("Neighbors hit")
  hits = gauge_index(tab, "Neighbors hit")
  (filled, bars) = (tab.bounding_boxes(css(".bar span")), tab.bounding_boxes(css(".bar")))
  expect filled[hits].width == bars[hits].width
}

test "the panel says that a ship is too low for stars, until it's flown back up" {
  set_time_limit(12m)
  tab = open_page()
  var twin = opened_twin()
  while twin.world.arriving().ship.clearance(twin.world.lot) > 0.6 { wait_with(edit twin, 250ms) }

  tab.key_down("up")
  wait(100ms)
  expect status(tab) == "Too low for stars"
  wait(1500ms)
  expect status(tab) == "You're flying"
}

// The style sheet makes a figure gold if it's `met`, and orange if it's `at-risk`.
test "the job's stars turn gold at the quota" {
  set_time_limit(12m)
  tab = open_page(width: 1200, height: 700)
  start_job(tab)
  var twin = job_twin()
  park_quickly(tab, edit twin, 3)
  expect job_figure(tab, "Stars") == "6 of 8" and tab.texts(css(".met dd")) == []
  park_quickly(tab, edit twin, 1)
  expect tab.texts(css(".met dd")) == ["8 of 8"]
}

test "the job's wrecks turn orange when one more would end it" {
  set_time_limit(12m)
  tab = open_page(width: 1200, height: 700)
  start_job(tab)
  wreck_one(tab, () => {})
  expect job_figure(tab, "Wrecks") == "1 of 3" and tab.texts(css(".at-risk dd")) == []
  wreck_one(tab, () => {})
  expect tab.texts(css(".at-risk dd")) == ["2 of 3"]
}

fn expect_toast(tab: BrowserTab, review: Str, kind: Str) {
  expect becomes_true(15s, () => tab.is_visible(review))
  expect tab.attribute(css(".toast", showing: review), "data-kind") == kind
}

test "a toast's kind tells the autopilot's landing, the player's and a wreck apart" {
  set_time_limit(12m)
  tab = open_page(width: 1200, height: 700)
  tab.set_frame_rate(20)
  var twin = opened_twin()
  wait_with(edit twin, 13500ms)
  expect_toast(tab, "★★☆ Zib's runabout sandblasted the neighbors.", "info")
  park_quickly(tab, edit twin, 1)
  expect stars_shown(tab) != "★ 0"
  expect_toast(tab, twin.world.latest_review?.summary() else "", "success")
  wreck_one(tab, () => {})
  expect_toast(tab, "Plim's scooter is wrecked, and has to be towed.", "warning")
}
