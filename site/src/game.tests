// How the game takes up other tabs' moves, and has each hint counted.
import test_tabs
import ./helpers { Sitting, bark, first_birch, first_lesson, seam_lesson }
import ./play/saves

with test_tabs

test "two tabs on one tree share their moves, and a tab on another keeps to its own" {
  set_time_limit(120s)
  (one, two, other) = (first_lesson(), first_lesson(), seam_lesson())
  one.drag("B1", 1)
  two.tap("A2")
  other.drag("D1", 1)
  expect one.drawn() == [".##..#", "x#.#.#"] and two.drawn() == one.drawn()
  expect other.drawn() == [".#.##.", ".#....", "..#.#."]
}

test "another tab's move ends a drag, and Undo can't take it back" {
  set_time_limit(120s)
  (one, two) = (seam_lesson(), seam_lesson())
  one.tap("A1")
  one.point_at("D1")
  one.tab.pointer_down()
  one.point_at("E1")
  two.drag("B2", -1)
  one.tab.pointer_up()
  expect one.drawn() == ["x#.#..", "##....", "..#.#."] and one.tab.is_disabled("Undo")
}

test "another tab's move leaves the bark rolled as it was, and the keys where they were" {
  set_time_limit(120s)
  (one, two) = (seam_lesson(), seam_lesson())
  for key in ["a", "right", "down", "right"] { one.tab.press_in(bark, key) }
  two.tap("A1")
  expect one.drawn() == ["#.#..x", "#.....", ".#.#.."]
  expect one.message() == "C2 is open bark."
}

// Saves a board with its second shelf stretched by one, as another tab would, while this one isn't
// listening.
fn save_unheard(lesson: Sitting, id: Str) {
  board = saves.board(id, [0, 0, 0, 1, 0, 0, 0, 0, 0, 0])
  lesson.tab.store(:local, "shelves", saves.text(boards: [board]), is_heard: false)
}

test "a tab that has missed another's moves takes them up, and doesn't save over them" {
  lesson = seam_lesson()
  save_unheard(lesson, "hazel-4")
  lesson.tap("A1")
  expect lesson.drawn() == [".#.##.", ".#....", "..#.#."]
  lesson.tab.reload()
  expect lesson.drawn() == [".#.##.", ".#....", "..#.#."]
}

test "a tab's move stands if the moves that it missed were on another tree" {
  lesson = seam_lesson()
  save_unheard(lesson, "hazel-3")
  lesson.tap("A1")
  expect lesson.drawn() == ["x#.#..", ".#....", "..#.#."] and lesson.tab.is_enabled("Undo")
  lesson.tab.click("Previous tree")
  expect lesson.drawn() == ["...#..", "..##.#", ".#..#."]
}

test "a hint that's only looked at costs the unaided win, even after a reload" {
  lesson = first_lesson()
  lesson.tab.click("Hint")
  lesson.reload()
  expect lesson.badge() == ""
  lesson.drag("B1", 2)
  expect lesson.badge() == "Solved"
}

test "another tab's hint costs the unaided win, even if this tab hadn't heard of it" {
  set_time_limit(120s)
  (one, two) = (first_lesson(), first_lesson())
  before = one.tab.stored(:local, "shelves")
  one.tab.click("Hint")
  after = one.tab.stored(:local, "shelves")
  one.tab.close()
  two.tab.store(:local, "shelves", before)
  two.tab.store(:local, "shelves", after, is_heard: false)
  two.drag("B1", 2)
  expect two.badge() == "Solved"
}

test "a hint that's asked for on an out-of-date board is neither shown nor counted" {
  set_time_limit(120s)
  birch = first_birch()
  birch.tap("A3")
  marked = birch.tab.stored(:local, "shelves")
  birch.tab.click("Undo")
  birch.tab.store(:local, "shelves", marked, is_heard: false)
  birch.tab.click("Hint")
  expect birch.tab.is_visible("Hint") and birch.tab.is_enabled("Start over")
  birch.solve_first_birch()
  expect birch.badge() == "Unaided"
}
