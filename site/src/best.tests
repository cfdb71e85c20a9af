import page { StorageArea }

// A browser's storage. One that's refused is empty, and keeps nothing.
type Shelf { texts: Map<Text, Text> = Map(), is_refused: Bool = false }

Shelf is Storage {
  fn get(self, _area: StorageArea, name: Str) -> Text? { @texts.get(name) }

  fn keys(self, _area: StorageArea) -> List<Text> { @texts.keys().sorted() }

  fn set(edit self, _area: StorageArea, name: Str, value: Str?) -> Bool {
    if @is_refused { return false }
    if value is some(text) { @texts[name] = text } else { _ = @texts.swap_remove(name) }
    true
  }

  forward set_if_unchanged, get_file, set_file, files
}

fn after_reload() -> Best? { highest(none, stored_entries()) }

// Whether each of these totals is a new best, when one tab's cards show them in turn.
fn new_bests(totals: [Int]) -> List<Bool> {
  var known: Best? = after_reload(), answers = List<Bool>()
  for total in totals { answers.push(beat(edit known, total, stored_entries())) }
  answers
}

test "only a total that beats the best is a new one, and 0 never is" with Storage = Shelf {} {
  expect new_bests([0]) == [false] and after_reload() is none
  expect new_bests([8, 18, 30, 43, 57]) == [true, true, true, true, true]
  expect new_bests([8, 18, 30, 43, 57]) == [false, false, false, false, false]
  expect after_reload() == 57 and Storage.keys(:local).size == 1
}

test "what no job could have scored is no best" with Storage = Shelf {} {
  expect new_bests([15]) == [true]
  _ = Storage.set(:local, "moon-dust-best/15", each("nonsense", "91", "0", "-3", "15.5", "", "1e1"))
  _ = Storage.set(:local, "another page's", "80")
  expect after_reload() is none
  expect new_bests([7]) == [true] and after_reload() == 7
  expect Storage.keys(:local) == ["another page's", "moon-dust-best/7"]
}

test "with no storage, the best lasts until a reload" with Storage = Shelf { is_refused: true } {
  expect new_bests([15, 7, 15, 16]) == [true, false, false, true] and after_reload() is none
}

type Tab = left | middle | right
type Total = Int where 0 <= it <= 90
type Move = look(Tab) | show(Tab, Total)

// A tab acts on what it saw when it last looked, however much the others have stored since.
test "however tabs race, what's stored is the highest total that any has shown" (moves: List<Move>)
    with Storage = Shelf {} {
  var known = List<Best?>.filled(3, none), seen = List.filled(3, List<Entry>()), top = 0
  for move in moves {
    match move {
      :look(tab) => seen[Int(tab)] = stored_entries()
      :show(tab, total) => {
        _ = beat(edit known[Int(tab)], total, seen[Int(tab)])
        top = max(top, total)
      }
    }

    expect (after_reload() else 0) == top
  }
}
