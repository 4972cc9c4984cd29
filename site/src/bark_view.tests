import test_tabs { TestColor, css, wait }
import ./helpers { Sitting, bark, first_lesson, laptop, seam_lesson, sit_at, totals_lesson }

with test_tabs

const buds: List<Text> = [".#...#", ".#.#.#"]

test "dragging a shelf to its width solves the first lesson, once it's let go" {
  lesson = first_lesson()
  expect lesson.drawn() == buds
  lesson.point_at("B1")
  lesson.tab.pointer_down()
  lesson.point_at("D1")
  expect lesson.drawn() == [".###.#", ".#.#.#"] and not lesson.is_solved()
  lesson.tab.pointer_up()
  expect lesson.is_solved()
}

test "a solved puzzle isn't spoiled by another drag" {
  lesson = first_lesson()
  lesson.drag("B1", 2)
  lesson.drag("D1", -1)
  lesson.tap("A1")
  expect lesson.drawn() == [".###.#", ".#.#.#"] and lesson.is_solved()
}

test "a shelf that's dragged off one edge comes back at the other" {
  lesson = seam_lesson()
  lesson.drag("B2", -2)
  expect lesson.drawn() == [".#.#..", "##...#", "..#.#."]
  lesson.drag("D1", 2)
  expect lesson.is_solved()
}

test "a tap marks the bark, and another rubs the mark out" {
  lesson = first_lesson()
  lesson.tap("C2")
  expect lesson.drawn() == [".#...#", ".#x#.#"]
  lesson.tap("C2")
  expect lesson.drawn() == buds
}

test "a brush that jumps marks the cells that it skipped, but not a shelf, as one step to undo" {
  birch = sit_at("birch-1", screen: laptop)
  birch.point_at("D1")
  birch.tab.pointer_down()
  birch.point_at("D4")
  birch.tab.pointer_up()
  expect birch.marks() == "D1 D2 D4"
  expect birch.tab.has_text(css(".table ul"), "The 2 at D3 shelters 0 shelves.")
  birch.tab.click("Undo")
  expect birch.marks() == "" and birch.tab.is_disabled("Undo")
}

test "a brush that runs off the canvas goes on round the trunk, as one step to undo" {
  birch = sit_at("birch-1", screen: laptop)
  expect birch.point("B3", across: -2.5).0 < 0.0
  birch.drag("B3", -3)
  expect birch.marks() == "A3 B3 E3 F3"
  birch.tab.click("Undo")
  expect birch.marks() == "" and birch.tab.is_disabled("Undo")
}

test "a press on a row's number neither marks the bark nor takes hold of a shelf" {
  lesson = totals_lesson()
  lesson.point_at(each("A1", "A2"), across: -0.75)
  lesson.tab.pointer_down()
  lesson.point_at("A2", across: 0.5)
  lesson.tab.pointer_up()
  expect lesson.drawn() == ["...#..", "..#..#", ".#..#."]
}

test "a drag that began on the bark carries on over the rows' numbers" {
  lesson = seam_lesson()
  lesson.point_at("B2")
  lesson.tab.pointer_down()
  lesson.point_at("A2", across: -0.75)
  lesson.tab.pointer_up()
  expect lesson.drawn() == [".#.#..", "##...#", "..#.#."]
}

// The points cross the whole canvas, along a row and down a column, and miss the labels.
test "the pointer finds a cell wherever bark is drawn, and nowhere else" {
  set_time_limit(120s)
  lesson = seam_lesson()
  idle = lesson.message()
  points = List.filled_by(37, i => (-0.9 + 0.2 * F64(i), 1.2))
    + List.filled_by(21, i => (0.2, -0.35 + 0.2 * F64(i)))
  for (across, down) in points {
    (x, y) = lesson.point("A1", across: across, down: down)
    lesson.tab.point_at(bark, x, y)
    is_bark = lesson.tab.color_at(bark, x, y).a > 0
    expect (lesson.message() != idle) == is_bark
    if not is_bark {
      lesson.tab.pointer_down()
      lesson.tab.pointer_up()
      expect lesson.tab.is_disabled("Undo")
    }
  }
}

test "a touch that's interrupted leaves no trace, and the next one works" {
  lesson = first_lesson()
  (from, to) = (lesson.point("B1"), lesson.point("D1"))
  lesson.tab.finger_down(bark, from.0, from.1)
  lesson.tab.finger_move(bark, to.0, to.1)
  lesson.tab.cancel_touch()
  expect lesson.drawn() == buds and not lesson.is_solved()
  lesson.drag("B1", 2)
  expect lesson.is_solved()
}

test "a second finger doesn't disturb the first" {
  lesson = first_lesson()
  (from, to, stray) = (lesson.point("B1"), lesson.point("D1"), lesson.point("A2"))
  lesson.tab.finger_down(bark, from.0, from.1)
  lesson.tab.finger_down(bark, stray.0, stray.1, finger: 2)
  lesson.tab.finger_move(bark, to.0, to.1)
  lesson.tab.finger_move(bark, from.0, stray.1, finger: 2)
  lesson.tab.finger_up(finger: 2)
  expect not lesson.is_solved()
  lesson.tab.finger_up()
  expect lesson.drawn() == [".###.#", ".#.#.#"] and lesson.is_solved()
}

const cream = TestColor { r: 0xf8, g: 0xef, b: 0xdc, a: 255 }
const green = TestColor { r: 0x2c, g: 0x6e, b: 0x3f, a: 255 }
const red = TestColor { r: 0xc4, g: 0x30, b: 0x2b, a: 255 }

test "each clue is cream while it's short, green when it's met, and red when it's over" {
  lesson = totals_lesson()
  wait(1s)
  expect ["D1", "C2", "F2"].map(cell => lesson.color(cell, across: 0.32)) == [cream, cream, green]
  expect ["A4", "C4"].map(cell => lesson.color(cell, across: 0.32)) == [green, green]
  expect lesson.color("B4").a == 0

  lesson.drag("B3", 1)
  lesson.drag("E3", 1)
  wait(1s)
  expect ["D1", "C2", "F2"].map(cell => lesson.color(cell, across: 0.32)) == [cream, cream, red]
  expect ["A4", "C4"].map(cell => lesson.color(cell, across: 0.32)) == [green, red]
}

test "a clue that's over is spiky too, for someone who can't tell red from green" {
  lesson = totals_lesson()
  lesson.drag("B3", 1)
  lesson.drag("E3", 1)
  wait(1s)

  // These points are just outside a plain number and a plain tag, where a spike has its tip.
  numbers = ["F2", "C2"].map(cell => lesson.color(cell, across: 0.76, down: 0.45))
  totals = ["C4", "A4"].map(cell => lesson.color(cell, across: 0.79, down: 0.45))
  expect numbers[0] == red and numbers[1] != cream
  expect totals[0] == red and totals[1] != green
}

test "a total is cream while it's short, and follows a drag before it's let go" {
  birch = sit_at("birch-1")
  wait(1s)
  expect ["A5", "D5"].map(cell => birch.color(cell, across: 0.32)) == [green, cream]
  birch.point_at("D3")
  birch.tab.pointer_down()
  birch.point_at("D3", across: 3.5)
  wait(1s)
  expect ["A5", "D5"].map(cell => birch.color(cell, across: 0.32)) == [red, cream]
}

test "pointing at a shelf lights the way down to those that it shelters, and no further" {
  lesson = seam_lesson()
  lesson.drag("D1", 1)
  lesson.drag("B2", 1)
  lesson.point_at("D1")
  wait(1s)
  expect lesson.message() == "The 2 at D1 spans D to E, and shelters 1 shelf."
  expect lesson.color("E2").b > 110 and lesson.color("D3").b < 80 and lesson.color("F2").b < 80

  lesson.point_at("A1")
  wait(1s)
  expect lesson.message() == "A1 is open bark." and lesson.color("E2").b < 80
}

test "a shelf that's pulled against its neighbor stops, and the page says why" {
  lesson = first_lesson()
  lesson.point_at("B1")
  lesson.tab.pointer_down()
  lesson.point_at("F1")
  expect lesson.drawn() == [".###.#", ".#.#.#"]
  expect lesson.message().starts_with("There's no more room.")
}

test "a drag is dropped if the browser takes the pointer away without a word" {
  lesson = first_lesson()
  lesson.point_at("B1")
  lesson.tab.pointer_down()
  lesson.point_at("D1")
  lesson.tab.fire_event(bark, "lostpointercapture")
  lesson.tab.pointer_up()
  expect lesson.drawn() == buds
}

test "only the main button marks the bark" {
  lesson = first_lesson()
  lesson.point_at("C2")
  lesson.tab.right_click(bark)
  expect lesson.drawn() == buds
}

// Where two lines through a clue cross its white figure.
fn strokes(lesson: Sitting, cell: Str) -> List<Bool> {
  wait(500ms)
  [0.39, 0.45].flat_map(
    down => List.filled_by(
      9,
      i => lesson.color(cell, across: 0.38 + 0.03 * F64(i), down: down).b > 200,
    )
  )
}

test "a clue shows the number that's wanted, and not the count so far" {
  lesson = first_lesson()
  (zero, one) = (strokes(lesson, "B2"), strokes(lesson, "F1"))
  expect zero != one

  // This makes the 1 at F1 shelter two shelves.
  lesson.drag("F1", -2)
  expect strokes(lesson, "F1") == one and lesson.color("F1", across: 0.32) == red
}
