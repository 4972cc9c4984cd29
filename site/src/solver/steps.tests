import ../rules/shelf { Column }
import ../rules/sketch

// The steps that follow from the bare buds, when the clues describe `answer`.
fn first_steps(answer: [Str], totals: [Column] = []) -> List<Step> {
  clues = Clues.of(sketch.read(answer), totals)
  next_steps(Board(clues.buds), clues)
}

fn left_of(shelf: Size) -> End { End { shelf, side: :left } }

fn right_of(shelf: Size) -> End { End { shelf, side: :right } }

test "a shelf has to grow if it couldn't otherwise shelter enough" {
  steps = first_steps(["o.o==...", "o.o.o.o."])
  expect steps.has(:grow(right_of(1), 2, :too_few(1)))
}

test "a shelf has to grow if a column couldn't otherwise reach its total" {
  expect first_steps(["o.o=.o."], [3]) == [:grow(right_of(1), 1, :underfull(3))]
}

test "a cell is bare only when there's an objection to every end that could reach it" {
  objections = [
    Objection { end: right_of(0), clash: :overfull(2) },
    Objection { end: left_of(1), clash: :overfull(2) },
  ]

  expect first_steps(["o...o."], [2]) == [:clear(Cell { row: 0, column: 2 }, objections)]

  // The first shelf mustn't hang over the bottom one, but the second may.
  steps = first_steps(["o.==o.", "..o..."])
  expect not steps.any(step => step is :clear(Cell { row: 0, column: 2 }, _))
}

test "a 0 can't hang over a root, even if another shelf might come between" {
  steps = first_steps(["o.o...o.", ".o......", "....o..."])
  objections = [
    Objection { end: right_of(1), clash: :too_many(1) },
    Objection { end: left_of(2), clash: :too_many(2) },
  ]

  expect steps.has(:clear(Cell { row: 0, column: 4 }, objections))
}
