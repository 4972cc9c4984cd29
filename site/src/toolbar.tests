import test_tabs { TestColor, css, role, wait }
import ./helpers {
  Sitting, bark, first_birch, first_lesson, hold, laptop, seam_lesson, sit_at, totals_lesson,
}
import ./play/saves

with test_tabs

test "a drag is one step to undo, and a press that changes nothing is none" {
  lesson = seam_lesson()
  lesson.tap("B2")
  expect ["Undo", "Redo", "Start over"].all(button => lesson.tab.is_disabled(button))
  lesson.drag("B2", -2)
  lesson.tap("A1")
  lesson.tab.click("Undo")
  expect lesson.drawn() == [".#.#..", "##...#", "..#.#."]
  lesson.tab.press("ctrl+z")
  expect lesson.drawn() == [".#.#..", ".#....", "..#.#."] and lesson.tab.is_disabled("Undo")
  lesson.tab.click("Redo")
  lesson.tab.press("ctrl+shift+z")
  expect lesson.drawn() == ["x#.#..", "##...#", "..#.#."] and lesson.tab.is_disabled("Redo")
}

test "starting over can be undone, and a tree that was solved stays counted" {
  lesson = first_lesson()
  lesson.drag("B1", 2)
  lesson.tab.click("Start over")
  lesson.tab.click("Clear the board")
  expect lesson.drawn() == [".#...#", ".#.#.#"] and not lesson.is_solved()
  expect lesson.tab.texts(css("h2 .badge")) == ["Unaided"]
  lesson.tab.click("Undo")
  expect lesson.is_solved()
  expect lesson.tab.texts(css("[role=tab] small"))[0] == "Start here · 1 solved"
}

test "Undo or Escape in the middle of a drag drops the drag" {
  lesson = first_lesson()
  lesson.tap("A2")
  lesson.point_at("B1")
  lesson.tab.pointer_down()
  lesson.point_at("C1")
  key = each("ctrl+z", "escape")
  lesson.tab.press(key)
  lesson.point_at("D1")
  lesson.tab.pointer_up()
  expect lesson.drawn() == [".#...#", if key == "escape" { "x#.#.#" } else { ".#.#.#" }]
}

test "rolling the bark drops a drag, which would otherwise pull the shelf a column further" {
  lesson = first_lesson()
  lesson.point_at("B1")
  lesson.tab.pointer_down()
  lesson.point_at("C1")
  lesson.tab.press("a")
  lesson.point_at("C1", across: 0.6)
  lesson.tab.pointer_up()
  expect lesson.drawn() == ["#...#.", "#.#.#."] and lesson.tab.is_disabled("Undo")
}

test "rolling the bark moves the shelves, the totals and what the pointer finds" {
  lesson = totals_lesson()
  lesson.tab.click("Roll left")
  expect lesson.drawn() == ["..#...", ".#..#.", "#..#.."]
  expect ["A4", "B4", "C4", "F4"].map(cell => lesson.color(cell).a) == [0, 255, 0, 255]
  lesson.drag("C1", 1)
  expect lesson.message() == "The 3 at D1 spans D to E, and shelters 1 shelf."
  lesson.tab.press("d")
  lesson.tab.press("d")
  expect lesson.drawn() == ["....##", "#..#..", "..#..#"]
}

test "Undo and Redo leave the bark rolled, and a reload unrolls it and drops their steps" {
  birch = sit_at("birch-1", screen: laptop)
  tab = birch.tab
  for _ in 0..2 { tab.click("Roll left") }

  // The helpers name a place by the cell that's there before any roll.
  birch.tap("A2")
  expect birch.marks() == "C2"
  for (tool, state) in [("Undo", "open bark"), ("Redo", "marked as bare")] {
    tab.click(tool)
    birch.point_at("A2")
    expect birch.message() == "C2 is {state}."
  }

  birch.reload()
  birch.point_at("C2")
  expect birch.message() == "C2 is marked as bare."
  expect tab.is_disabled("Undo") and tab.is_disabled("Redo")
}

test "a puzzle can be solved by the keys alone" {
  lesson = seam_lesson()
  lesson.tab.focus(bark)
  for key in ["right", "space", "down", "right", "shift+left", "shift+left", "shift+left"] {
    lesson.tab.press(key)
  }

  expect lesson.drawn() == ["x#.#..", "##..##", "..#.#."]
  for key in ["shift+right", "up", "left", "left", "shift+right"] { lesson.tab.press(key) }
  expect lesson.message() == "The 2 at D1 spans D to E, and shelters 1 shelf."
  lesson.tab.press("shift+right")
  expect lesson.is_solved()
}

test "a solved puzzle isn't spoiled by the keys" {
  lesson = first_lesson()
  lesson.drag("B1", 2)
  lesson.tab.focus(bark)
  for key in ["shift+left", "h", "h", "down", "left", "space"] { lesson.tab.press(key) }
  expect lesson.drawn() == [".###.#", ".#.#.#"] and lesson.is_solved()

  // A solved board hides its marks, so it takes Undo to show that none was made.
  lesson.tab.click("Undo")
  expect lesson.drawn() == [".#...#", ".#.#.#"]
}

test "a hint gives its reason and shows where it looks, and only then can make its move" {
  lesson = first_lesson()
  lesson.tab.click("Hint")
  expect lesson.message()
    == "The 2 at B1 has to reach right to D1. Otherwise it couldn't shelter 2 shelves."
  expect lesson.drawn() == [".#...#", ".#.#.#"]
  expect ["C1", "D1"].map(cell => lesson.color(cell, down: 0.02).b > 200) == [false, true]
  expect ["B1", "F1"].map(cell => lesson.color(cell, across: 0.86, down: 0.45).b > 220)
    == [true, false]
  lesson.tab.click("Do it")
  expect lesson.is_solved() and lesson.tab.is_disabled("Hint")
}

test "holding H down is one press, which shows one hint and gives no more away" {
  lesson = totals_lesson()
  hold(lesson, "h", 9)
  expect lesson.drawn() == ["...#..", "..#..#", ".#..#."]
  expect lesson.message().starts_with("The 2 at C2 has to reach right to D2.")
}

test "no key makes a move by repeating, unless it's with Shift or Ctrl" {
  set_time_limit(120s)
  lesson = totals_lesson()
  shortcuts = commands.map(command => command.keys).filter(keys => keys.size == 1)
  for key in shortcuts + ["space", "enter"] {
    lesson.point_at("A1")
    lesson.tab.focus(if key == "enter" { css(".tool:last-child") } else { bark })
    lesson.tab.key_down(key)
    saved = lesson.tab.stored(:local, "shelves")
    for _ in 0..3 {
      lesson.tab.key_repeat(key)
      expect saved is not none and lesson.tab.stored(:local, "shelves") == saved
    }

    lesson.tab.key_up(key)
  }
}

const pink = TestColor { r: 0xff, g: 0x9d, b: 0xe6, a: 255 }

// The cells, or the totals below them, that have a hint's ring around their clue.
fn ringed(lesson: Sitting, cells: [Str]) -> List<Text> {
  wait(500ms)
  cells.filter(cell => lesson.color(cell, across: 0.86, down: 0.45) == pink).map(cell => Text(cell))
}

test "the ring is on the clue that a hint argues from, be it another shelf's or a total" {
  lesson = totals_lesson()
  clues = ["D1", "C2", "F2", "B3", "E3", "A4", "C4"]
  for _ in 0..3 { lesson.tab.press("h") }
  expect lesson.message().starts_with("The 0 at E3 has to reach left to D3. Otherwise the 2 at C2")
  expect ringed(lesson, clues) == ["C2"]
  for _ in 0..4 { lesson.tab.press("h") }
  expect lesson.message() == "Column C already has its 1 shelf, so C1 is bare."
  expect ringed(lesson, clues) == ["C4"]
}

test "a hint points out mistakes first" {
  lesson = first_lesson()
  lesson.tap("C1")
  lesson.drag("F1", -1)
  lesson.tab.press("h")
  expect lesson.message() == "The 1 at F1 reaches too far left. Draw it back from E1."
  lesson.tab.press("h")
  lesson.tab.press("h")
  expect lesson.message() == "C1 is marked as bare, but a shelf belongs there."
  lesson.tab.press("h")
  expect lesson.drawn() == [".#...#", ".#.#.#"]
}

test "a hint goes away when the board changes, by a move or by Undo" {
  lesson = first_lesson()
  lesson.tab.click("Hint")
  lesson.tap("A2")
  expect lesson.message() == "A2 is marked as bare."
  lesson.tab.click("Hint")
  expect lesson.tab.is_visible("Do it")
  lesson.tab.click("Undo")
  expect not lesson.tab.is_visible("Do it")
}

test "a hint goes by Redo, by starting over, by the keys, and by a move in another tab" {
  set_time_limit(120s)
  lesson = seam_lesson()
  for cell in ["A1", "C1"] { lesson.tap(cell) }
  lesson.tab.click("Undo")
  lesson.point_at("D1")
  lesson.tab.press("h")
  expect lesson.tab.is_visible("Do it")
  match each("Redo", "Start over", "shift+right", "another tab") {
    "shift+right" => lesson.tab.press_in(bark, "shift+right")
    "another tab" => seam_lesson().drag("D1", 1)
    "Start over" => for button in ["Start over", "Clear the board"] { lesson.tab.click(button) }
    button => lesson.tab.click(button)
  }

  expect lesson.tab.is_visible("Hint") and lesson.tab.count(css(".message .hint")) == 0
}

test "a hint goes as soon as a drag moves a shelf, since it may no longer be true" {
  lesson = first_lesson()
  lesson.drag("F1", -1)
  lesson.tab.press("h")
  lesson.point_at("E1")
  lesson.tab.pointer_down()
  expect lesson.message() == "The 1 at F1 reaches too far left. Draw it back from E1."
  lesson.point_at("F1")
  expect lesson.message() == "The 1 at F1 shelters 1 shelf."
}

const birch_hint =
  "The 0 at C4 has to reach right to D4. Otherwise column D couldn't have 4 shelves."

test "Escape on the bark puts a hint away" {
  birch = first_birch()
  birch.press("right h escape")
  expect birch.message() == "A1 is open bark. Column A needs 0 shelves, and has 0."
}

test "the arrows leave a hint in sight, and tell a screen reader of the cell" {
  birch = first_birch()
  birch.press("right h")
  expect birch.spoken() == [birch_hint]
  birch.press("right")
  expect birch.message() == birch_hint and birch.spoken().has("B1 is open bark.")
}

test "wherever H asks for a hint, Escape leaves the page just as it was before" {
  set_time_limit(120s)
  birch = first_birch()
  birch.press("right space down space ctrl+z")
  screen = birch.tab.screen()

  // The first hint is counted, and the rest are on the same board.
  birch.press("h")
  saved = birch.tab.stored(:local, "shelves")
  birch.press("escape")

  // This goes past the last stop, where nothing has the focus, and round again.
  for _ in 0..20 {
    birch.tab.press("tab")
    birch.tab.press("h")
    expect birch.message() == birch_hint
    birch.tab.press("escape")
    expect birch.tab.screen() == screen and birch.tab.stored(:local, "shelves") == saved
  }
}

// What a screen reader is told at each step of a walk from A1 over all of a birch, and back.
fn walk(birch: Sitting) -> List<List<Text>> {
  keys = ["down", "down", "down", "up up up"].flat_map(turn => List.filled(6, "right") + [turn])
  keys.map(key => {
    birch.press(key)
    birch.spoken()
  })
}

test "a screen reader is told the same of every cell, with a hint or without" {
  set_time_limit(120s)
  birch = first_birch()
  birch.press("right space right right shift+right left left left")
  usual = walk(birch)
  birch.press("h")
  hint = birch.message()
  expect walk(birch) == usual.map(lines => lines + [hint])
}

// Whether birch-1's first hint has its ring round column D's total, and its box round D4.
fn outlines(birch: Sitting) -> List<Bool> {
  [ringed(birch, ["D5"]) == ["D5"], birch.color("D4", down: 0.02) == pink]
}

test "a hint that's put away leaves no trace, and the next press only shows it again" {
  set_time_limit(120s)
  birch = first_birch()
  (tab, idle) = (birch.tab, birch.message())
  expect not tab.is_visible("Put the hint away")
  tab.click("Hint")
  expect birch.message() == birch_hint and outlines(birch) == [true, true]
  expect tab.is_focused("Do it") and tab.is_visible("Put the hint away")
  if each(true, false) { tab.press("escape") } else { tab.click("Put the hint away") }
  expect birch.message() == idle and outlines(birch) == [false, false]
  expect tab.is_disabled("Undo") and not tab.is_visible("Put the hint away")

  tab.click("Hint")
  expect birch.message() == birch_hint
  expect tab.has_text(css(".table ul"), "The 0 at C4 shelters 0 shelves.")
}

test "the keys still work once the button that had the focus has gone with its hint" {
  birch = first_birch()
  birch.press("h")
  birch.tab.press_in("Put the hint away", "enter")
  expect birch.tab.count(css("main :focus")) == 1
  birch.tab.press("h")
  expect birch.message() == birch_hint
}

test "Escape closes How to play and leaves a hint in sight, even if it's held" {
  birch = first_birch()
  birch.press("right h right")
  birch.tab.click("How to play")
  expect birch.tab.has_text(role(:dialog), "Put the hint away")
  hold(birch, "escape", each(0, 3))
  expect not birch.tab.is_visible(role(:dialog)) and birch.message() == birch_hint
  birch.tab.click("Do it")
  expect birch.tab.has_text(css(".table ul"), "The 0 at C4 spans C to D")
}

test "a new hint is read out alone, though the keys moved during the last one" {
  birch = first_birch()
  birch.press("right h right escape")
  expect birch.spoken() == ["B1 is open bark."]
  birch.press("h")
  expect birch.spoken() == [birch_hint]
}

test "Escape drops a drag and puts a hint away at once" {
  birch = first_birch()
  birch.press("h")
  birch.point_at("C1")
  birch.tab.pointer_down()
  expect birch.message() == birch_hint
  birch.tab.press("escape")
  birch.point_at("D1")
  birch.tab.pointer_up()
  expect birch.tab.is_visible("Hint") and birch.tab.is_disabled("Undo")
}

test "one press of Start over doesn't lose a board" {
  lesson = seam_lesson()
  lesson.drag("D1", 1)
  lesson.tap("A1")
  lesson.tab.click("Start over")
  lesson.tab.reload()
  expect lesson.drawn() == ["x#.##.", ".#....", "..#.#."]
}

test "no one press of any button loses the work that was saved before it" {
  set_time_limit(180s)
  lesson = seam_lesson()
  lesson.drag("D1", 1)
  for cell in ["A1", "D2"] { lesson.tap(cell) }
  saved = lesson.tab.stored(:local, "shelves")
  buttons = lesson.tab.bounding_boxes(css("button:enabled"))
  for button in buttons {
    lesson.tab.point_at(css(".page"), button.x + button.width / 2.0, button.y + button.height / 2.0)
    lesson.tab.pointer_down()
    lesson.tab.pointer_up()
    lesson.go_to("hazel-4")
    expect lesson.tab.has_text(css(".table ul"), "The 2 at D1 spans D to E")
    lesson.tab.store(:local, "shelves", saved)
  }
}

const start_over_question = css("dialog")

// Birch-1 with C1 stretched to D1, and a mark on A3.
fn begun_birch() -> Sitting {
  birch = first_birch()
  birch.drag("C1", 1)
  birch.tap("A3")
  birch
}

fn has_work(birch: Sitting) -> List<Bool> {
  [birch.tab.has_text(css(".table ul"), "The 3 at C1 spans C to D"), birch.is_marked("A3")]
}

test "Start over asks first, and clears the board only when it's told to, as one step" {
  set_time_limit(120s)
  birch = begun_birch()
  tab = birch.tab
  tab.click("Start over")
  for key in ["h", "ctrl+z"] { tab.press(key) }
  expect tab.is_focused("Keep my board")
  tab.press("enter")
  expect not tab.is_visible(start_over_question)
    and tab.is_focused("Start over")
    and tab.is_visible("Hint")
  expect has_work(birch) == [true, true]
  birch.reload()
  expect has_work(birch) == [true, true]

  tab.click("Start over")
  tab.click("Clear the board")
  expect not tab.is_visible(start_over_question) and tab.is_disabled("Start over")
  expect has_work(birch) == [false, false]
  tab.press("ctrl+z")
  expect has_work(birch) == [true, true] and tab.is_disabled("Undo")
}

test "while Start over asks, the game's keys do nothing, and keeping the board changes nothing" {
  set_time_limit(120s)
  birch = begun_birch()
  tab = birch.tab
  birch.press("down space ctrl+z up up up right right h")
  (screen, saved) = (tab.screen(), tab.stored(:local, "shelves"))
  tab.click("Start over")

  // A press outside the question takes the focus off its buttons.
  if each(false, true) {
    tab.point_at(start_over_question, -20.0, -20.0)
    tab.pointer_down()
    tab.pointer_up()
  }

  for key in ["h", "a", "ctrl+z", "ctrl+z", "ctrl+shift+z", "shift+right"] { tab.press(key) }
  expect tab.is_visible(start_over_question)
  if each(true, false) { hold(birch, "escape", 2) } else { tab.click("Keep my board") }
  expect tab.screen() == screen and tab.stored(:local, "shelves") == saved
  expect tab.is_visible("Do it") and tab.is_enabled("Redo")
}

test "the question of starting over goes if another tab changes the board, and clears nothing" {
  set_time_limit(120s)
  (one, two) = (first_birch(), first_birch())
  one.tap("A3")
  one.tab.click("Start over")
  expect one.tab.is_visible(start_over_question)
  two.tap("A4")
  expect not one.tab.is_visible(start_over_question)
  expect [one, two].all(birch => birch.is_marked("A3") and birch.is_marked("A4"))
}

test "the question of starting over stays if another tab plays on another tree" {
  set_time_limit(120s)
  (birch, lesson) = (begun_birch(), seam_lesson())
  birch.tab.click("Start over")
  lesson.tap("A1")
  birch.tab.click("Clear the board")
  expect has_work(birch) == [false, false] and lesson.is_marked("A1")
}

test "a yes to Start over doesn't clear another tab's move that this one hadn't heard of" {
  birch = begun_birch()
  birch.tab.click("Start over")
  newer = saves.board("birch-1", [0, 0, 0, 0, 0, 0, 0, 0, 0, 0, 0, 1], marks: [(2, 0), (3, 0)])
  birch.tab.store(:local, "shelves", saves.text(boards: [newer]), is_heard: false)
  birch.tab.click("Clear the board")
  expect has_work(birch) == [true, true] and birch.is_marked("A4")
}

test "the question of starting over goes with the browser's Back, and neither tree is cleared" {
  set_time_limit(120s)
  sitting = seam_lesson()
  tab = sitting.tab
  sitting.tap("A3")
  tab.click("Next tree")
  sitting.wait_for_puzzle()
  sitting.tap("A3")
  tab.click("Start over")
  expect tab.is_visible(start_over_question)
  tab.back()
  sitting.wait_for_puzzle()
  expect not tab.is_visible(start_over_question) and sitting.is_marked("A3")
  tab.forward()
  sitting.wait_for_puzzle()
  expect not tab.is_visible(start_over_question) and sitting.is_marked("A3")
}
