// Opens the page in a test's tab, and reads what it shows.
import test_tabs { BrowserTab, becomes_true, css, open_blank_tab, role, wait }

// Opens free play, and lets it take three steps. Drawing is slow, so it's off unless it's asked
// for.
pub fn open_page(width: Int = 640, height: Int = 400, is_drawn: Bool = false) -> BrowserTab {
  tab = open_blank_tab()
  tab.add_gpu()
  tab.resize(width, height)
  tab.visit("/")
  tab.set_gpu_drawing(is_drawn)
  wait(50ms)
  tab
}

// Lets time pass in a tab that's drawn, and draws only the last of it.
pub fn skip(tab: BrowserTab, time: Duration) {
  tab.set_gpu_drawing(false)
  wait(time - 50ms)
  tab.set_gpu_drawing(true)
  wait(50ms)
}

// Presses a button that starts a job, and lets it take six steps. Each frame then takes three.
pub fn start_job(tab: BrowserTab, button: Str = "Take the job") {
  tab.set_frame_rate(20)
  wait(100ms)
  tab.click(button)
  wait(100ms)
}

// Drops the arriving ship from high up, and does `meanwhile` as it lies broken.
pub fn wreck_one(tab: BrowserTab, meanwhile: fn()) {
  tab.key_down("s")
  expect becomes_true(10s, () => tab.is_visible("Legs broken"))
  tab.key_up("s")
  meanwhile()
  expect becomes_true(3s, () => not tab.is_visible("Legs broken"))
}

// Drops three ships, and does `at_last` while the third lies broken.
pub fn wreck_three(tab: BrowserTab, at_last: fn()) {
  for turn in 1..=3 {
    expect job_figure(tab, "Wrecks") == "{turn - 1} of 3"
    wreck_one(tab, () => if turn == 3 { at_last() })
  }
}

// ## Reading the panels

// It's none unless just one element shows.
fn only_text(tab: BrowserTab, selector: Str) -> Text? {
  [text] = tab.texts(css(selector)) else return none
  text
}

pub fn status(tab: BrowserTab) -> Text? { only_text(tab, "h2 small") }

pub fn stars_shown(tab: BrowserTab) -> Text? { only_text(tab, ".stars") }

pub fn best_shown(tab: BrowserTab) -> List<Text> { tab.texts(css(".best")) }

pub fn gauges(tab: BrowserTab) -> List<Text> { tab.texts(css(".gauge dd:not(.bar)")) }

pub fn gauge_index(tab: BrowserTab, label: Str) -> Int {
  tab.texts(css(".gauge dt")).find(label) else panic("there's no such gauge")
}

pub fn gauge(tab: BrowserTab, label: Str) -> Text { gauges(tab)[gauge_index(tab, label)] }

// The labels of the gauges that warn.
pub fn warnings(tab: BrowserTab) -> List<Text> { tab.texts(css(".gauge.over dt")) }

// The grains that have been blown loose, and then those that have landed, are flying and are gone.
pub fn grains_shown(tab: BrowserTab) -> List<Text> { tab.texts(css(".ledger b")) }

pub fn loosened_shown(tab: BrowserTab) -> Text? { only_text(tab, ".ledger b:first-child") }

pub fn has_park_button(tab: BrowserTab) -> Bool { tab.count(role(:button, "Park it")) == 1 }

pub fn is_on_job(tab: BrowserTab) -> Bool { tab.count(css(".job")) == 1 }

// The shift, the ship, the stars and the wrecks.
pub fn job_figures(tab: BrowserTab) -> List<Text> { tab.texts(css(".job dd")) }

pub fn job_figure(tab: BrowserTab, label: Str) -> Text {
  job_figures(tab)[tab.texts(css(".job dt")).find(label) else panic("there's no such figure")]
}

// The card's heading, its figures and its buttons.
pub fn on_card(tab: BrowserTab) -> List<Text> {
  tab.texts(css("dialog :is(hgroup p, h2, dd, button)"))
}

// ## Screens that many tests come to

pub fn expect_start_of_job(tab: BrowserTab) {
  expect tab.texts(css(".job dt")) == ["Shift", "Ship", "Stars", "Wrecks"]
  expect job_figures(tab) == ["1", "1 of 6", "0 of 8", "0 of 3"]
  expect tab.has_text(css(".ship h2"), "Zib's scooter") and tab.is_visible("Waiting for you")
  expect tab.is_visible("5 parked") and stars_shown(tab) == "★ 0"
  expect grains_shown(tab) == ["0", "0", "0", "0"]
  expect tab.texts(css("button")) == ["Quit"] and tab.is_focused(css("canvas"))
}

pub fn expect_free_play(tab: BrowserTab) {
  expect becomes_true(1s, () => tab.count(css(".job")) == 0)
  expect tab.texts(css("button")) == ["Take the job", "New lot"]
  expect tab.is_visible("On autopilot") and stars_shown(tab) == "★ 0"
}

pub const perfect_review = "★★★ Zib's scooter parked perfectly."

pub fn expect_second_ship(tab: BrowserTab) {
  expect tab.is_visible(perfect_review) and not has_park_button(tab)
  expect job_figures(tab) == ["1", "2 of 6", "3 of 8", "0 of 3"]
  expect tab.has_text(css("h2"), "Yara's runabout") and status(tab) == "Waiting for you"
}
