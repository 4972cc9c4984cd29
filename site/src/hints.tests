// Showing a hint, following it, and putting it away. game.tests has the counting of hints.
import test_tabs { TestColor, css, wait }
import ./helpers {
  Sitting, bark, birch_hint, first_birch, first_lesson, hold, seam_lesson, totals_lesson,
}

with test_tabs

test "a hint gives its reason and shows where it looks, and only then can make its move" {
  lesson = first_lesson()
  lesson.tab.click("Hint")
  expect lesson.message()
    == "The 2 at B1 has to reach right to D1. Otherwise it couldn't shelter 2 shelves."
  expect lesson.drawn() == [".#...#", ".#.#.#"]
  expect ["C1", "D1"].map(cell => lesson.color(cell, down: 0.02).b > 200) == [false, true]
  expect ["B1", "F1"].map(cell => lesson.color(cell, across: 0.86, down: 0.45).b > 220)
    == [true, false]
  lesson.tab.click("Do it")
  expect lesson.is_solved() and lesson.tab.is_disabled("Hint")
}

test "holding H down is one press, which shows one hint and gives no more away" {
  lesson = totals_lesson()
  hold(lesson, "h", 9)
  expect lesson.drawn() == ["...#..", "..#..#", ".#..#."]
  expect lesson.message().starts_with("The 2 at C2 has to reach right to D2.")
}

const pink = TestColor { r: 0xff, g: 0x9d, b: 0xe6, a: 255 }

// The cells, or the totals below them, that have a hint's ring around their clue.
fn ringed(lesson: Sitting, cells: [Str]) -> List<Text> {
  wait(500ms)
  cells.filter(cell => lesson.color(cell, across: 0.86, down: 0.45) == pink).map(cell => Text(cell))
}

test "the ring is on the clue that a hint argues from, be it another shelf's or a total" {
  lesson = totals_lesson()
  clues = ["D1", "C2", "F2", "B3", "E3", "A4", "C4"]
  for _ in 0..3 { lesson.tab.press("h") }
  expect lesson.message().starts_with("The 0 at E3 has to reach left to D3. Otherwise the 2 at C2")
  expect ringed(lesson, clues) == ["C2"]
  for _ in 0..4 { lesson.tab.press("h") }
  expect lesson.message() == "Column C already has its 1 shelf, so C1 is bare."
  expect ringed(lesson, clues) == ["C4"]
}

test "a hint points out mistakes first" {
  lesson = first_lesson()
  lesson.tap("C1")
  lesson.drag("F1", -1)
  lesson.tab.press("h")
  expect lesson.message() == "The 1 at F1 reaches too far left. Draw it back from E1."
  lesson.tab.press("h")
  lesson.tab.press("h")
  expect lesson.message() == "C1 is marked as bare, but a shelf belongs there."
  lesson.tab.press("h")
  expect lesson.drawn() == [".#...#", ".#.#.#"]
}

test "a hint goes away when the board changes, by a move or by Undo" {
  lesson = first_lesson()
  lesson.tab.click("Hint")
  lesson.tap("A2")
  expect lesson.message() == "A2 is marked as bare."
  lesson.tab.click("Hint")
  expect lesson.tab.is_visible("Do it")
  lesson.tab.click("Undo")
  expect not lesson.tab.is_visible("Do it")
}

test "a hint goes by Redo, by starting over, by the keys, and by a move in another tab" {
  set_time_limit(120s)
  lesson = seam_lesson()
  for cell in ["A1", "C1"] { lesson.tap(cell) }
  lesson.tab.click("Undo")
  lesson.point_at("D1")
  lesson.tab.press("h")
  expect lesson.tab.is_visible("Do it")
  match each("Redo", "Start over", "shift+right", "another tab") {
    "shift+right" => lesson.tab.press_in(bark, "shift+right")
    "another tab" => seam_lesson().drag("D1", 1)
    "Start over" => for button in ["Start over", "Clear the board"] { lesson.tab.click(button) }
    button => lesson.tab.click(button)
  }

  expect lesson.tab.is_visible("Hint") and lesson.tab.count(css(".message .hint")) == 0
}

test "a hint goes as soon as a drag moves a shelf, since it may no longer be true" {
  lesson = first_lesson()
  lesson.drag("F1", -1)
  lesson.tab.press("h")
  lesson.point_at("E1")
  lesson.tab.pointer_down()
  expect lesson.message() == "The 1 at F1 reaches too far left. Draw it back from E1."
  lesson.point_at("F1")
  expect lesson.message() == "The 1 at F1 shelters 1 shelf."
}

test "Escape on the bark puts a hint away" {
  birch = first_birch()
  birch.press("right h escape")
  expect birch.message() == "A1 is open bark. Column A needs 0 shelves, and has 0."
}

test "wherever H asks for a hint, Escape leaves the page just as it was before" {
  set_time_limit(120s)
  birch = first_birch()
  birch.press("right space down space ctrl+z")
  screen = birch.tab.screen()

  // The first hint is counted, and the rest are on the same board.
  birch.press("h")
  saved = birch.tab.stored(:local, "shelves")
  birch.press("escape")

  // This goes past the last stop, where nothing has the focus, and round again.
  for _ in 0..20 {
    birch.tab.press("tab")
    birch.tab.press("h")
    expect birch.message() == birch_hint
    birch.tab.press("escape")
    expect birch.tab.screen() == screen and birch.tab.stored(:local, "shelves") == saved
  }
}

// Whether birch-1's first hint has its ring round column D's total, and its box round D4.
fn outlines(birch: Sitting) -> List<Bool> {
  [ringed(birch, ["D5"]) == ["D5"], birch.color("D4", down: 0.02) == pink]
}

test "a hint that's put away leaves no trace, and the next press only shows it again" {
  set_time_limit(120s)
  birch = first_birch()
  (tab, idle) = (birch.tab, birch.message())
  expect not tab.is_visible("Put the hint away")
  tab.click("Hint")
  expect birch.message() == birch_hint and outlines(birch) == [true, true]
  expect tab.is_focused("Do it") and tab.is_visible("Put the hint away")
  if each(true, false) { tab.press("escape") } else { tab.click("Put the hint away") }
  expect birch.message() == idle and outlines(birch) == [false, false]
  expect tab.is_disabled("Undo") and not tab.is_visible("Put the hint away")

  tab.click("Hint")
  expect birch.message() == birch_hint
  expect tab.has_text(css(".table ul"), "The 0 at C4 shelters 0 shelves.")
}

test "the keys still work once the button that had the focus has gone with its hint" {
  birch = first_birch()
  birch.press("h")
  birch.tab.press_in("Put the hint away", "enter")
  expect birch.tab.count(css("main :focus")) == 1
  birch.tab.press("h")
  expect birch.message() == birch_hint
}

test "Escape drops a drag and puts a hint away at once" {
  birch = first_birch()
  birch.press("h")
  birch.point_at("C1")
  birch.tab.pointer_down()
  expect birch.message() == birch_hint
  birch.tab.press("escape")
  birch.point_at("D1")
  birch.tab.pointer_up()
  expect birch.tab.is_visible("Hint") and birch.tab.is_disabled("Undo")
}
