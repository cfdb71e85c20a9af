// Opens the page in a test's tab, and reads what it shows.
import test_tabs { BrowserTab, css, open_blank_tab, wait }

// Opens free play, and lets it take three steps. Drawing is slow, so it's off unless it's asked
// for.
pub fn open_page(width: Int = 640, height: Int = 400, is_drawn: Bool = false) -> BrowserTab {
  tab = open_blank_tab()
  tab.add_gpu()
  tab.resize(width, height)
  tab.visit("/")
  tab.set_gpu_drawing(is_drawn)
  wait(50ms)
  tab
}

// Lets time pass in a tab that's drawn, and draws only the last of it.
pub fn skip(tab: BrowserTab, time: Duration) {
  tab.set_gpu_drawing(false)
  wait(time - 50ms)
  tab.set_gpu_drawing(true)
  wait(50ms)
}

// ## Reading the panels

// It's none unless just one element shows.
fn only_text(tab: BrowserTab, selector: Str) -> Text? {
  [text] = tab.texts(css(selector)) else return none
  text
}

pub fn status(tab: BrowserTab) -> Text? { only_text(tab, "h2 small") }

pub fn stars_shown(tab: BrowserTab) -> Text? { only_text(tab, ".stars") }

pub fn gauges(tab: BrowserTab) -> List<Text> { tab.texts(css(".gauge dd:not(.bar)")) }

pub fn gauge_index(tab: BrowserTab, label: Str) -> Int {
  tab.texts(css(".gauge dt")).find(label) else panic("there's no such gauge")
}

// The labels of the gauges that warn.
pub fn warnings(tab: BrowserTab) -> List<Text> { tab.texts(css(".gauge.over dt")) }

// The grains that have been blown loose, and then those that have landed, are flying and are gone.
pub fn grains_shown(tab: BrowserTab) -> List<Text> { tab.texts(css(".ledger b")) }
