// The best total, across cards, reloads and tabs.
import test_tabs { BrowserTab, css, open_blank_tab, wait }
import ./tabs {
  best_shown, expect_free_play, on_card, open_page, stars_shown, start_job, wreck_three,
}
import ./twins { fly, job_twin, park_quickly }

with test_tabs

// Takes a job, lands one ship for two stars, and is then fired. Returns whether that's a new best.
fn finish_with_two(tab: BrowserTab, button: Str) -> Bool {
  start_job(tab, button: button)
  var twin = job_twin()
  fly(tab, edit twin, :neat, 1)
  wreck_three(tab, () => {})
  expect tab.texts(css("dialog dd")) == ["2 of 8", "3 of 3", "2"]
  on_card(tab).has("New best!")
}

test "quitting at the first card keeps its total as the best" {
  set_time_limit(12m)
  tab = open_page(width: 1200, height: 700)
  start_job(tab)
  var twin = job_twin()
  park_quickly(tab, edit twin, 6)
  expect on_card(tab).has("Shift done") and on_card(tab).has("13 of 8")
  tab.click(css("dialog button", text: "Quit"))
  expect_free_play(tab)
  expect on_card(tab) == [] and best_shown(tab) == ["Best 13"]
}

test "stars that no card has shown are no best, and a lower total in another tab doesn't lower it" {
  set_time_limit(20m)
  first = open_page()
  start_job(first)
  second = open_blank_tab()
  second.resize(640, 400)
  second.visit("/")
  second.set_gpu_drawing(false)
  second.hide()

  var twin = job_twin()
  fly(first, edit twin, :neat, 6)
  first.click("Next shift")
  twin.start_next_shift()
  fly(first, edit twin, :neat, 1)
  expect stars_shown(first) == "★ 16"
  first.click("Quit")
  first.hide()

  second.show()
  expect not finish_with_two(second, "Take the job") and best_shown(second) == ["Best 14"]
  for tab in [first, second] {
    tab.show()
    tab.reload()
    tab.set_gpu_drawing(false)
    wait(200ms)
    expect best_shown(tab) == ["Best 14"]
  }
}

test "a stored best that no job could have scored is none, and a tie isn't a new one" {
  set_time_limit(20m)
  tab = open_page()
  for (stored, shown) in [("90", 1), ("nonsense", 0), ("91", 0)] {
    tab.store(:local, "moon-dust-best/90", stored)
    tab.reload()
    tab.set_gpu_drawing(false)
    wait(200ms)
    expect_free_play(tab)
    expect best_shown(tab).size == shown
  }

  expect finish_with_two(tab, "Take the job") and best_shown(tab) == ["Best 2"]
  expect tab.stored_keys(:local) == ["moon-dust-best/2"]
  expect not finish_with_two(tab, "Try again")
}

test "a job plays as usual when its best can't be stored" {
  set_time_limit(12m)
  tab = open_page()
  tab.set_storage_full(true)
  expect finish_with_two(tab, "Take the job") and best_shown(tab) == ["Best 2"]
  expect tab.stored_keys(:local) == []
}
