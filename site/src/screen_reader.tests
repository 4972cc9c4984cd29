// What a screen reader is given to say.
import test_tabs { css }
import ./helpers { Sitting, birch_hint, first_birch, totals_lesson }

with test_tabs

test "the list of clues says what each shelf shelters, and what each column has" {
  lesson = totals_lesson()
  lesson.drag("D1", 3)
  lesson.drag("C2", -1)
  expect lesson.tab.texts(css(".table li")) == [
    "The 3 at D1 spans D to A, and shelters 2 shelves.",
    "The 2 at C2 spans B to C, and shelters 1 shelf.",
    "The 0 at F2 shelters 0 shelves.",
    "The 0 at B3 shelters 0 shelves.",
    "The 0 at E3 shelters 0 shelves.",
    "Column A needs 0 shelves, and has 1.",
    "Column C needs 1 shelf, and has 1.",
  ]
}

test "the arrows leave a hint in sight, and tell a screen reader of the cell" {
  birch = first_birch()
  birch.press("right h")
  expect birch.spoken() == [birch_hint]
  birch.press("right")
  expect birch.message() == birch_hint and birch.spoken().has("B1 is open bark.")
}

// What a screen reader is told at each step of a walk from A1 over all of a birch, and back.
fn walk(birch: Sitting) -> List<List<Text>> {
  keys = ["down", "down", "down", "up up up"].flat_map(turn => List.filled(6, "right") + [turn])
  keys.map(key => {
    birch.press(key)
    birch.spoken()
  })
}

test "a screen reader is told the same of every cell, with a hint or without" {
  set_time_limit(120s)
  birch = first_birch()
  birch.press("right space right right shift+right left left left")
  usual = walk(birch)
  birch.press("h")
  hint = birch.message()
  expect walk(birch) == usual.map(lines => lines + [hint])
}

test "a new hint is read out alone, though the keys moved during the last one" {
  birch = first_birch()
  birch.press("right h right escape")
  expect birch.spoken() == ["B1 is open bark."]
  birch.press("h")
  expect birch.spoken() == [birch_hint]
}
