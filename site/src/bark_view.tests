import test_tabs
import ./helpers { bark, first_lesson, seam_lesson }

with test_tabs

const buds: List<Text> = [".#...#", ".#.#.#"]

test "dragging a shelf to its width solves the first lesson, once it's let go" {
  lesson = first_lesson()
  expect lesson.drawn() == buds
  lesson.point_at("B1")
  lesson.tab.pointer_down()
  lesson.point_at("D1")
  expect lesson.drawn() == [".###.#", ".#.#.#"] and not lesson.is_solved()
  lesson.tab.pointer_up()
  expect lesson.is_solved()
}

test "a solved puzzle isn't spoiled by another drag" {
  lesson = first_lesson()
  lesson.drag("B1", 2)
  lesson.drag("D1", -1)
  lesson.tap("A1")
  expect lesson.drawn() == [".###.#", ".#.#.#"] and lesson.is_solved()
}

test "a shelf that's dragged off one edge comes back at the other" {
  lesson = seam_lesson()
  lesson.drag("B2", -2)
  expect lesson.drawn() == [".#.#..", "##...#", "..#.#."]
  lesson.drag("D1", 2)
  expect lesson.is_solved()
}

test "a tap marks the bark, and another rubs the mark out" {
  lesson = first_lesson()
  lesson.tap("C2")
  expect lesson.drawn() == [".#...#", ".#x#.#"]
  lesson.tap("C2")
  expect lesson.drawn() == buds
}

test "a touch that's interrupted leaves no trace, and the next one works" {
  lesson = first_lesson()
  (from, to) = (lesson.point("B1"), lesson.point("D1"))
  lesson.tab.finger_down(bark, from.0, from.1)
  lesson.tab.finger_move(bark, to.0, to.1)
  lesson.tab.cancel_touch()
  expect lesson.drawn() == buds and not lesson.is_solved()
  lesson.drag("B1", 2)
  expect lesson.is_solved()
}

test "a second finger doesn't disturb the first" {
  lesson = first_lesson()
  (from, to, stray) = (lesson.point("B1"), lesson.point("D1"), lesson.point("A2"))
  lesson.tab.finger_down(bark, from.0, from.1)
  lesson.tab.finger_down(bark, stray.0, stray.1, finger: 2)
  lesson.tab.finger_move(bark, to.0, to.1)
  lesson.tab.finger_move(bark, from.0, stray.1, finger: 2)
  lesson.tab.finger_up(finger: 2)
  expect not lesson.is_solved()
  lesson.tab.finger_up()
  expect lesson.drawn() == [".###.#", ".#.#.#"] and lesson.is_solved()
}
