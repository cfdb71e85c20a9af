// Opens the page in a test's tab, and reads what it shows.
import test_tabs { BrowserTab, open_blank_tab, wait }

// Opens free play, and lets it take three steps. Drawing is slow, so it's off unless it's asked
// for.
pub fn open_page(width: Int = 640, height: Int = 400, is_drawn: Bool = false) -> BrowserTab {
  tab = open_blank_tab()
  tab.add_gpu()
  tab.resize(width, height)
  tab.visit("/")
  tab.set_gpu_drawing(is_drawn)
  wait(50ms)
  tab
}

// Lets time pass in a tab that's drawn, and draws only the last of it.
pub fn skip(tab: BrowserTab, time: Duration) {
  tab.set_gpu_drawing(false)
  wait(time - 50ms)
  tab.set_gpu_drawing(true)
  wait(50ms)
}
