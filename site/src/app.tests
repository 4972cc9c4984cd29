import test_tabs { css, open_tab, role, wait }
import ./helpers { Sitting, bark, first_lesson, seam_lesson, sit_at }
import ./pins { Pin }
import ./play/saves
import ./rules/shelf { Cell }
import ./rules/sketch

with test_tabs

test "the page opens at the first lesson" {
  tab = open_tab("/")
  wait(100ms)
  expect tab.texts(css("h2")) == ["Lesson 1: Stretch a shelf"]
  expect tab.is_visible(css(".bark"))
}

test "an address names a tree, and a newcomer whose address names none gets the first lesson" {
  expect open_tab("/?tree=birch-7").texts(css("h2")) == ["Birch no. 7"]
  expect open_tab("/?tree=birch-0").texts(css("h2")) == ["Birch no. 7"]
  newcomer = open_tab("/?tree=birch-0", browser: "other")
  expect newcomer.texts(css("h2")) == ["Lesson 1: Stretch a shelf"]
}

// What the page first saved for a solved tree: each shelf's left and right reach, in the pin's
// order.
fn saved_answer(pin: Pin) -> Text {
  shelves = sketch.read(pin.answer.map(row => row[..])).shelves
  reaches = pin.numbers.words().list().flat_map(name => {
    root = Cell { row: name[2] - '1', column: name[1] - 'A' }
    shelf = shelves.first_where(it => it.root == root) else panic("{name} isn't a root")
    [Int(shelf.left), Int(shelf.right)]
  })

  saves.text(boards: [saves.board(pin.id, reaches)])
}

// The page runs the setter as Wasm, and the rest as JavaScript, which no other pin's test does.
test "a link opens the clues that it always has, and a board that was saved for it still fits" {
  set_time_limit(120s)
  pin = pins.all[each(0..pins.all.size)]
  sitting = sit_at(pin.id)
  var numbers = List<Text>(), totals = List.filled(pin.totals.size, Text("."))
  for line in sitting.tab.texts(css(".table li")) {
    match line.words().list() {
      ["The", number, "at", root, ..] => numbers.push("{number}{root}")
      ["Column", letter, "needs", total, ..] => totals[letter[0] - 'A'] = total
      else => panic("it isn't a clue: {line}")
    }
  }

  expect numbers.sorted() == pin.numbers.words().list().map(name => Text(name)).sorted()
  expect totals.join("") == pin.totals and not sitting.is_solved()

  sitting.tab.store(:local, "shelves", saved_answer(pin))
  expect sitting.is_solved()
}

test "a solved lesson is counted, and leads on to the next" {
  lesson = first_lesson()
  expect lesson.tab.is_disabled("Previous tree")
  lesson.drag("B1", 1)
  expect lesson.tab.count(css("h2 .badge")) == 0
  lesson.drag("C1", 1)
  expect lesson.tab.texts(css("h2 .badge")) == ["Unaided"]
  expect lesson.tab.texts(css("[role=tab] small"))[..2] == ["Start here · 1 solved", "Easy"]
  lesson.tab.click("On to the next")
  lesson.wait_for_puzzle()
  expect lesson.tab.texts(css("h2")) == ["Lesson 2: Meet halfway"] and not lesson.is_solved()
  expect lesson.tab.address() == "/?tree=hazel-2"

  lesson.tab.back()
  lesson.wait_for_puzzle()
  expect lesson.is_solved()
}

test "the last lesson leads to the birches, and the last birch nowhere" {
  tab = seam_lesson().tab
  tab.click("Next tree")
  expect tab.texts(css("h2")) == ["Birch no. 1"]
  tab.visit("/?tree=birch-9999")
  expect tab.is_disabled("Next tree")
}

test "each wood opens where it was left, and so does the page" {
  tab = sit_at("birch-7").tab
  tab.click(css("[role=tab]", showing: "Beech"))
  expect tab.texts(css("h2")) == ["Beech no. 1"]
  tab.click(css("[role=tab]", showing: "Birch"))
  expect tab.texts(css("h2")) == ["Birch no. 7"]
  tab.visit("/")
  expect tab.texts(css("h2")) == ["Birch no. 7"] and tab.address() == "/?tree=birch-7"
}

test "shelves and marks are still there after a visit to another tree, and after a reload" {
  lesson = seam_lesson()
  lesson.drag("B2", -2)
  lesson.tap("A1")
  lesson.tab.click("Previous tree")
  lesson.wait_for_puzzle()
  expect lesson.drawn() == ["...#..", "..#..#", ".#..#."]
  lesson.tab.click("Next tree")
  lesson.reload()
  expect lesson.drawn() == ["x#.#..", "##...#", "..#.#."]
}

test "two tabs on one tree share their moves, and a tab on another keeps to its own" {
  set_time_limit(120s)
  (one, two, other) = (first_lesson(), first_lesson(), seam_lesson())
  one.drag("B1", 1)
  two.tap("A2")
  other.drag("D1", 1)
  expect one.drawn() == [".##..#", "x#.#.#"] and two.drawn() == one.drawn()
  expect other.drawn() == [".#.##.", ".#....", "..#.#."]
}

test "another tab's move ends a drag, and Undo can't take it back" {
  set_time_limit(120s)
  (one, two) = (seam_lesson(), seam_lesson())
  one.tap("A1")
  one.point_at("D1")
  one.tab.pointer_down()
  one.point_at("E1")
  two.drag("B2", -1)
  one.tab.pointer_up()
  expect one.drawn() == ["x#.#..", "##....", "..#.#."] and one.tab.is_disabled("Undo")
}

test "another tab's move leaves the bark rolled as it was, and the keys where they were" {
  set_time_limit(120s)
  (one, two) = (seam_lesson(), seam_lesson())
  for key in ["a", "right", "down", "right"] { one.tab.press_in(bark, key) }
  two.tap("A1")
  expect one.drawn() == ["#.#..x", "#.....", ".#.#.."]
  expect one.message() == "C2 is open bark."
}

// Saves a board with its second shelf stretched by one, as another tab would, while this one isn't
// listening.
fn save_unheard(lesson: Sitting, id: Str) {
  board = saves.board(id, [0, 0, 0, 1, 0, 0, 0, 0, 0, 0])
  lesson.tab.store(:local, "shelves", saves.text(boards: [board]), is_heard: false)
}

test "a tab that has missed another's moves takes them up, and doesn't save over them" {
  lesson = seam_lesson()
  save_unheard(lesson, "hazel-4")
  lesson.tap("A1")
  expect lesson.drawn() == [".#.##.", ".#....", "..#.#."]
  lesson.tab.reload()
  expect lesson.drawn() == [".#.##.", ".#....", "..#.#."]
}

test "a tab's move stands if the moves that it missed were on another tree" {
  lesson = seam_lesson()
  save_unheard(lesson, "hazel-3")
  lesson.tap("A1")
  expect lesson.drawn() == ["x#.#..", ".#....", "..#.#."] and lesson.tab.is_enabled("Undo")
  lesson.tab.click("Previous tree")
  expect lesson.drawn() == ["...#..", "..##.#", ".#..#."]
}

test "the game can be played when nothing can be saved, or what's saved is nonsense" {
  lesson = first_lesson()
  lesson.tab.store(:local, "shelves", "nonsense")
  lesson.reload()
  lesson.tab.set_storage_full(true)
  lesson.drag("B1", 2)
  expect lesson.is_solved()
}

test "moves that can't be saved still add up, and are saved once there's room" {
  lesson = seam_lesson()
  lesson.tab.set_storage_full(true)
  lesson.tap("A1")
  lesson.drag("D1", 1)
  lesson.tab.set_storage_full(false)
  lesson.tap("C1")
  lesson.tab.reload()
  expect lesson.drawn() == ["x#x##.", ".#....", "..#.#."]
}

test "How to play opens in a dialog, where the game's keys do nothing" {
  lesson = first_lesson()
  lesson.tab.click("How to play")
  expect lesson.tab.has_text(role(:dialog), "Shelves in a row never touch")
  lesson.tab.press("h")
  lesson.tab.press("escape")
  expect not lesson.tab.is_visible(role(:dialog)) and lesson.tab.is_visible("Hint")
}

test "How to play lists the keys in a narrow window too, as on a laptop that's zoomed in" {
  tab = first_lesson().tab
  tab.resize(640, 400)
  tab.click("How to play")
  expect tab.has_text(role(:dialog), "the arrow keys move") and tab.has_text(role(:dialog), "Redo")
}

test "How to play says all the same things in a window of any size" {
  set_time_limit(120s)
  tab = first_lesson().tab
  tab.click("How to play")
  in_full = tab.texts(role(:dialog))
  for (width, height) in [(320, 568), (640, 400), (800, 1200), (1000, 700)] {
    tab.resize(width, height)
    expect tab.texts(role(:dialog)) == in_full and not tab.overflows_horizontally(role(:dialog))
  }
}

test "the largest tree fits a phone, with the trunk and every button in view" {
  set_time_limit(120s)
  tab = sit_at("oak-1").tab
  tab.resize(360, 700)
  wait(200ms)
  expect not tab.overflows_horizontally(css("html"))
  for box in tab.bounding_boxes(css("canvas, .tool")) {
    expect box.x >= 0.0 and box.x + box.width <= 360.0 and box.y + box.height <= 700.0
  }

  expect tab.bounding_box(css(".bark")).width > 330.0
}

test "leaving a tree before it has grown shows only the one that was chosen last" {
  lesson = seam_lesson()
  lesson.tab.click("Next tree")
  expect lesson.tab.is_visible("Growing the fungi…") and lesson.tab.is_disabled("Hint")
  lesson.tab.press("h")
  lesson.tab.back()
  lesson.wait_for_puzzle()
  expect lesson.drawn() == [".#.#..", ".#....", "..#.#."] and lesson.tab.is_enabled("Hint")
}

test "clicking about at random breaks nothing" {
  set_time_limit(180s)
  first_lesson().tab.run_random_steps(40)
}
