// Start over, and the question that it asks.
import test_tabs { css }
import ./helpers { Sitting, first_birch, first_lesson, hold, seam_lesson }
import ./play/saves

with test_tabs

const start_over_question = css("dialog")

// Birch-1 with C1 stretched to D1, and a mark on A3.
fn begun_birch() -> Sitting {
  birch = first_birch()
  birch.drag("C1", 1)
  birch.tap("A3")
  birch
}

fn has_work(birch: Sitting) -> List<Bool> {
  [birch.tab.has_text(css(".table ul"), "The 3 at C1 spans C to D"), birch.is_marked("A3")]
}

test "starting over can be undone, and a tree that was solved stays counted" {
  lesson = first_lesson()
  lesson.drag("B1", 2)
  lesson.tab.click("Start over")
  lesson.tab.click("Clear the board")
  expect lesson.drawn() == [".#...#", ".#.#.#"] and not lesson.is_solved()
  expect lesson.tab.texts(css("h2 .badge")) == ["Unaided"]
  lesson.tab.click("Undo")
  expect lesson.is_solved()
  expect lesson.tab.texts(css("[role=tab] small"))[0] == "Start here · 1 solved"
}

test "one press of Start over doesn't lose a board" {
  lesson = seam_lesson()
  lesson.drag("D1", 1)
  lesson.tap("A1")
  lesson.tab.click("Start over")
  lesson.tab.reload()
  expect lesson.drawn() == ["x#.##.", ".#....", "..#.#."]
}

test "no one press of any button loses the work that was saved before it" {
  set_time_limit(180s)
  lesson = seam_lesson()
  lesson.drag("D1", 1)
  for cell in ["A1", "D2"] { lesson.tap(cell) }
  saved = lesson.tab.stored(:local, "shelves")
  buttons = lesson.tab.bounding_boxes(css("button:enabled"))
  for button in buttons {
    lesson.tab.point_at(css(".page"), button.x + button.width / 2.0, button.y + button.height / 2.0)
    lesson.tab.pointer_down()
    lesson.tab.pointer_up()
    lesson.go_to("hazel-4")
    expect lesson.tab.has_text(css(".table ul"), "The 2 at D1 spans D to E")
    lesson.tab.store(:local, "shelves", saved)
  }
}

test "Start over asks first, and clears the board only when it's told to, as one step" {
  set_time_limit(120s)
  birch = begun_birch()
  tab = birch.tab
  tab.click("Start over")
  for key in ["h", "ctrl+z"] { tab.press(key) }
  expect tab.is_focused("Keep my board")
  tab.press("enter")
  expect not tab.is_visible(start_over_question)
    and tab.is_focused("Start over")
    and tab.is_visible("Hint")
  expect has_work(birch) == [true, true]
  birch.reload()
  expect has_work(birch) == [true, true]

  tab.click("Start over")
  tab.click("Clear the board")
  expect not tab.is_visible(start_over_question) and tab.is_disabled("Start over")
  expect has_work(birch) == [false, false]
  tab.press("ctrl+z")
  expect has_work(birch) == [true, true] and tab.is_disabled("Undo")
}

test "while Start over asks, the game's keys do nothing, and keeping the board changes nothing" {
  set_time_limit(120s)
  birch = begun_birch()
  tab = birch.tab
  birch.press("down space ctrl+z up up up right right h")
  (screen, saved) = (tab.screen(), tab.stored(:local, "shelves"))
  tab.click("Start over")

  // A press outside the question takes the focus off its buttons.
  if each(false, true) {
    tab.point_at(start_over_question, -20.0, -20.0)
    tab.pointer_down()
    tab.pointer_up()
  }

  for key in ["h", "a", "ctrl+z", "ctrl+z", "ctrl+shift+z", "shift+right"] { tab.press(key) }
  expect tab.is_visible(start_over_question)
  if each(true, false) { hold(birch, "escape", 2) } else { tab.click("Keep my board") }
  expect tab.screen() == screen and tab.stored(:local, "shelves") == saved
  expect tab.is_visible("Do it") and tab.is_enabled("Redo")
}

test "the question of starting over goes if another tab changes the board, and clears nothing" {
  set_time_limit(120s)
  (one, two) = (first_birch(), first_birch())
  one.tap("A3")
  one.tab.click("Start over")
  expect one.tab.is_visible(start_over_question)
  two.tap("A4")
  expect not one.tab.is_visible(start_over_question)
  expect [one, two].all(birch => birch.is_marked("A3") and birch.is_marked("A4"))
}

test "the question of starting over stays if another tab plays on another tree" {
  set_time_limit(120s)
  (birch, lesson) = (begun_birch(), seam_lesson())
  birch.tab.click("Start over")
  lesson.tap("A1")
  birch.tab.click("Clear the board")
  expect has_work(birch) == [false, false] and lesson.is_marked("A1")
}

test "a yes to Start over doesn't clear another tab's move that this one hadn't heard of" {
  birch = begun_birch()
  birch.tab.click("Start over")
  newer = saves.board("birch-1", [0, 0, 0, 0, 0, 0, 0, 0, 0, 0, 0, 1], marks: [(2, 0), (3, 0)])
  birch.tab.store(:local, "shelves", saves.text(boards: [newer]), is_heard: false)
  birch.tab.click("Clear the board")
  expect has_work(birch) == [true, true] and birch.is_marked("A4")
}

test "the question of starting over goes with the browser's Back, and neither tree is cleared" {
  set_time_limit(120s)
  sitting = seam_lesson()
  tab = sitting.tab
  sitting.tap("A3")
  tab.click("Next tree")
  sitting.wait_for_puzzle()
  sitting.tap("A3")
  tab.click("Start over")
  expect tab.is_visible(start_over_question)
  tab.back()
  sitting.wait_for_puzzle()
  expect not tab.is_visible(start_over_question) and sitting.is_marked("A3")
  tab.forward()
  sitting.wait_for_puzzle()
  expect not tab.is_visible(start_over_question) and sitting.is_marked("A3")
}
