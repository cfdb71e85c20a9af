// The picture and the panels fit any window.
import test_tabs { css, open_tab }
import ./hands { expect_apart }
import ./tabs { best_shown, open_page, start_job }

with test_tabs

test "the picture is never wider than the camera is tested for" {
  tab = open_tab("/")
  (width, height) = each((844, 330), (1920, 950), (5120, 1300), (1200, 200))
  tab.resize(width, height)
  canvas = tab.bounding_box(css("canvas"))
  expect canvas.height == F64(height)
    and canvas.width.is_near(min(F64(width), 2.6 * F64(height)), 1)
}

test "on any phone, the panels fit across the window and stay clear of each other" {
  set_time_limit(12m)
  tab = open_page()
  tab.store(:local, "moon-dust-best/90", "90")
  expect best_shown(tab) == ["Best 90"]
  for width in [320, 360, 390, 430, 510, 700] {
    tab.resize(width, 640)
    for box in tab.bounding_boxes(css("h1, .stars, .best, button, .ship, .soil, .ledger")) {
      expect 0 <= box.x and box.x + box.width <= F64(width)
    }

    hint = tab.bounding_box(css(".hint"))
    expect hint.y + hint.height <= tab.bounding_box(css(".ship")).y
  }
}

test "on any phone, the job's panel fits too, and is clear of the others" {
  set_time_limit(12m)
  tab = open_page()
  tab.store(:local, "moon-dust-best/90", "90")
  start_job(tab)
  for (width, height) in [(320, 640), (390, 800), (570, 320), (630, 360), (800, 360)] {
    tab.resize(width, height)
    boxes = tab.bounding_boxes(css("h1, .score, button, .ship, .job, .ledger"))
    for box in boxes { expect 0 <= box.x and box.x + box.width <= F64(width) }
    expect_apart(boxes)
    expect not tab.overflows_horizontally(css(".job"))
  }
}

// A hauler is the widest ship, and may wait anywhere across the map.
test "on a sideways phone, a waiting ship always leaves some of each button clear" {
  set_time_limit(12m)
  tab = open_page()
  tab.store(:local, "moon-dust-best/90", "90")
  if each(false, true) { start_job(tab) }
  for (width, height) in [(568, 320), (625, 320), (640, 360), (667, 320), (844, 390), (932, 430)] {
    tab.resize(width, height)
    hauler = 5.8 / 64 * F64(width)
    for button in tab.bounding_boxes(css("button")) { expect button.width - hauler >= 2 * 18 }
    boxes = tab.bounding_boxes(css("h1, .score, button"))
    for box in boxes { expect box.x + box.width <= F64(width - 15) }
    expect_apart(boxes)
  }
}
