// A test keeps a twin of the page's game, which says where to look and what to press. Given the
// same input, the two take the same steps.
import shading { Camera2d, Vec2, vec2 }
import test_tabs { BoundingBox, BrowserTab, css }
import ../game { Game, frame_in, run }
import ../sim/lot { steps_in }
import ./hands { Point }

// The twin of a page that `open_page` has just opened.
pub fn opened_twin() -> Game {
  var twin = Game(1)
  run(edit twin, :idle, 0.05)
  twin
}

pub fn seconds_in(time: Duration) -> F32 { F32(time.ms()) / 1000 }

// ## The world and the window

pub fn canvas_of(tab: BrowserTab) -> BoundingBox { tab.bounding_box(css("canvas")) }

fn frame_on(canvas: BoundingBox, twin: Game) -> Camera2d {
  frame_in(twin, F32(canvas.width / canvas.height))
}

pub fn in_window(place: Vec2, canvas: BoundingBox, twin: Game) -> Point {
  frame = frame_on(canvas, twin)
  share = (place - frame.top_left) / frame.size
  (canvas.x + F64(share.x) * canvas.width, canvas.y + F64(share.y) * canvas.height)
}

fn in_world(point: Point, canvas: BoundingBox, twin: Game) -> Vec2 {
  frame = frame_on(canvas, twin)
  share = vec2(F32((point.0 - canvas.x) / canvas.width), F32((point.1 - canvas.y) / canvas.height))
  frame.top_left + share * frame.size
}

// Catches the twin up with a page whose ship has been led to this point for this long.
pub fn follow(tab: BrowserTab, edit twin: Game, point: Point, time: Duration) {
  canvas = canvas_of(tab)
  for _ in 0..steps_in(seconds_in(time)) { twin.step(:toward(in_world(point, canvas, twin))) }
}
