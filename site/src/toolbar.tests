// Undo, Redo and rolling the bark. Hint and Start over have files of their own.
import test_tabs
import ./helpers { first_lesson, laptop, seam_lesson, sit_at, totals_lesson }

with test_tabs

test "a drag is one step to undo, and a press that changes nothing is none" {
  lesson = seam_lesson()
  lesson.tap("B2")
  expect ["Undo", "Redo", "Start over"].all(button => lesson.tab.is_disabled(button))
  lesson.drag("B2", -2)
  lesson.tap("A1")
  lesson.tab.click("Undo")
  expect lesson.drawn() == [".#.#..", "##...#", "..#.#."]
  lesson.tab.press("ctrl+z")
  expect lesson.drawn() == [".#.#..", ".#....", "..#.#."] and lesson.tab.is_disabled("Undo")
  lesson.tab.click("Redo")
  lesson.tab.press("ctrl+shift+z")
  expect lesson.drawn() == ["x#.#..", "##...#", "..#.#."] and lesson.tab.is_disabled("Redo")
}

test "Undo or Escape in the middle of a drag drops the drag" {
  lesson = first_lesson()
  lesson.tap("A2")
  lesson.point_at("B1")
  lesson.tab.pointer_down()
  lesson.point_at("C1")
  key = each("ctrl+z", "escape")
  lesson.tab.press(key)
  lesson.point_at("D1")
  lesson.tab.pointer_up()
  expect lesson.drawn() == [".#...#", if key == "escape" { "x#.#.#" } else { ".#.#.#" }]
}

test "rolling the bark drops a drag, which would otherwise pull the shelf a column further" {
  lesson = first_lesson()
  lesson.point_at("B1")
  lesson.tab.pointer_down()
  lesson.point_at("C1")
  lesson.tab.press("a")
  lesson.point_at("C1", across: 0.6)
  lesson.tab.pointer_up()
  expect lesson.drawn() == ["#...#.", "#.#.#."] and lesson.tab.is_disabled("Undo")
}

test "rolling the bark moves the shelves, the totals and what the pointer finds" {
  lesson = totals_lesson()
  lesson.tab.click("Roll left")
  expect lesson.drawn() == ["..#...", ".#..#.", "#..#.."]
  expect ["A4", "B4", "C4", "F4"].map(cell => lesson.color(cell).a) == [0, 255, 0, 255]
  lesson.drag("C1", 1)
  expect lesson.message() == "The 3 at D1 spans D to E, and shelters 1 shelf."
  lesson.tab.press("d")
  lesson.tab.press("d")
  expect lesson.drawn() == ["....##", "#..#..", "..#..#"]
}

test "Undo and Redo leave the bark rolled, and a reload unrolls it and drops their steps" {
  birch = sit_at("birch-1", screen: laptop)
  tab = birch.tab
  for _ in 0..2 { tab.click("Roll left") }

  // The helpers name a place by the cell that's there before any roll.
  birch.tap("A2")
  expect birch.marks() == "C2"
  for (tool, state) in [("Undo", "open bark"), ("Redo", "marked as bare")] {
    tab.click(tool)
    birch.point_at("A2")
    expect birch.message() == "C2 is {state}."
  }

  birch.reload()
  birch.point_at("C2")
  expect birch.message() == "C2 is marked as bare."
  expect tab.is_disabled("Undo") and tab.is_disabled("Redo")
}
