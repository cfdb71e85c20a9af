// The page as a whole. The tests of each of its parts are in page_tests/.
import test_tabs { becomes_true, css, open_tab, wait }
import ./page_tests/tabs { open_page, stars_shown, status, warnings }

with test_tabs

test "a browser with no GPU is told so" {
  expect open_tab("/").is_visible("This page needs WebGPU.")
}

test "the README's first landing goes as shown" {
  set_time_limit(12m)
  tab = open_page(width: 1200, height: 700)
  tab.set_frame_rate(20)
  expect tab.has_text(css(".ship h2"), "Zib's runabout") and status(tab) == "On autopilot"
  expect becomes_true(6s, () => warnings(tab).has("Neighbors hit"))
  wait(each(0s, 2s))
  tab.key_down("down")
  wait(100ms)
  tab.key_up("down")
  expect status(tab) == "You're flying"
  expect becomes_true(5s, () => status(tab) == "Landed")
  tab.press("enter")
  wait(100ms)
  expect tab.is_visible("★☆☆ Zib's runabout came down hard and sandblasted the neighbors.")
  expect stars_shown(tab) == "★ 1" and status(tab) == "Waiting for you"
}

test "left alone, the page reviews the same ships each time, and gives the player no stars" {
  set_time_limit(12m)
  tab = open_page(width: 1200, height: 700)
  tab.set_frame_rate(15)
  var reviews = List<Text>()
  for _ in 0..30 {
    wait(2s)
    reviews.extend(tab.texts(css(".toast")).filter(toast => not reviews.has(toast)))
  }

  expect reviews[..4] == [
    "★★☆ Zib's runabout sandblasted the neighbors.",
    "★★☆ Yara's hauler sandblasted the neighbors.",
    "★★☆ Plim's scooter came down hard.",
    "★★☆ Gorp's scooter came down hard.",
  ]

  expect tab.has_text(css(".ship h2"), "Tuli's scooter") and stars_shown(tab) == "★ 0"
}
