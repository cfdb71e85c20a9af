// A window of 400 by 200 pixels that shows x from 10 to 50, and y from 22 down to 2.
const frame = Camera2d { top_left: vec2(10, 22), size: vec2(40, -20) }

fn pointer(x: F64, y: F64, id: Int = 1) -> PointerEvent {
  PointerEvent { x, y, width: 400, height: 200, id }
}

fn keys(thrust: F32, steer: F32) -> Input { :keys(Command { thrust, steer }) }

fn input_with(codes: [Str]) -> Input {
  var controls = Controls()
  for code in codes { controls.key_down(KeyEvent { code }) }
  held = controls.input(frame)
  for code in codes { controls.key_up(KeyEvent { code }) }
  expect controls.input(frame) == :idle
  held
}

test "each key does what the README says, until it's let go" {
  for code in ["ArrowUp", "KeyW", "Space"] { expect input_with([code]) == keys(1, 0) }
  for code in ["ArrowLeft", "KeyA"] { expect input_with([code]) == keys(0, -1) }
  for code in ["ArrowRight", "KeyD"] { expect input_with([code]) == keys(0, 1) }
  for code in ["ArrowDown", "KeyS"] { expect input_with([code]) == keys(0, 0) }
  for code in ["KeyQ", "Tab", "Enter", ""] { expect input_with([code]) == :idle }
}

test "keys combine, and two for the same thing do no more than one" {
  expect input_with(["KeyW", "ArrowLeft"]) == keys(1, -1)
  expect input_with(["KeyW", "Space", "KeyD", "ArrowRight"]) == keys(1, 1)
  expect input_with(["KeyA", "KeyD"]) == keys(0, 0)
}

test "thrust lasts until the last of its keys is let go, however they repeat" {
  var controls = Controls()
  for code in ["Space", "KeyW", "KeyW"] { controls.key_down(KeyEvent { code }) }
  controls.key_up(KeyEvent { code: "KeyW" })
  expect controls.input(frame) == keys(1, 0)
  controls.key_up(KeyEvent { code: "Space", ctrl: true })
  expect controls.input(frame) == :idle
}

test "down cuts the engine, whatever else is held" {
  expect input_with(["ArrowUp", "ArrowDown"]) == keys(0, 0)
  expect input_with(["KeyS", "Space", "KeyA"]) == keys(0, -1)

  var controls = Controls()
  controls.pointer_down(pointer(100, 50))
  controls.key_down(KeyEvent { code: "KeyS" })
  expect controls.input(frame) == keys(0, 0)
  controls.key_up(KeyEvent { code: "KeyS" })
  expect controls.input(frame) == :toward(vec2(20, 17))
}

test "the browser's own shortcuts don't fly the ship" {
  var controls = Controls()
  controls.key_down(KeyEvent { code: "KeyS", ctrl: true })
  controls.key_down(KeyEvent { code: "KeyW", meta: true })
  controls.key_down(KeyEvent { code: "ArrowLeft", alt: true })
  expect controls.input(frame) == :idle
}

test "the pointer leads only while its main button is down, and then outranks the keys" {
  var controls = Controls()
  controls.pointer_move(pointer(100, 50))
  controls.pointer_down(PointerEvent { ..pointer(100, 50), button: 2 })
  expect controls.input(frame) == :idle

  controls.key_down(KeyEvent { code: "KeyW" })
  controls.pointer_down(pointer(100, 50))
  expect controls.input(frame) == :toward(vec2(20, 17))
  controls.pointer_move(pointer(300, 150))
  expect controls.input(frame) == :toward(vec2(40, 7))
  controls.pointer_up(pointer(300, 150))
  expect controls.input(frame) == keys(1, 0)
}

test "the earliest finger leads, and the engine is cut only when the last one lifts" {
  var controls = Controls()
  controls.pointer_down(pointer(100, 50, id: 7))
  controls.pointer_down(pointer(200, 100, id: 3))
  controls.pointer_down(pointer(0, 0, id: 5))
  controls.pointer_move(pointer(300, 150, id: 3))
  expect controls.input(frame) == :toward(vec2(20, 17))

  controls.pointer_up(pointer(100, 50, id: 7))
  expect controls.input(frame) == :toward(vec2(40, 7))
  controls.pointer_up(pointer(0, 0, id: 5))
  expect controls.input(frame) == :toward(vec2(40, 7))
  controls.pointer_up(pointer(300, 150, id: 3))
  expect controls.input(frame) == :idle
}
