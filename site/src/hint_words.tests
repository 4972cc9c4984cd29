import ./forest { Tree, Wood, puzzle_on }
import ./play/hint { hint_for }
import ./rules/sketch

fn all_hints(wood: Wood, number: Int) -> List<Text> {
  puzzle = puzzle_on(Tree { wood, number })
  var board = Board(puzzle.clues.buds), said = List<Text>()
  while board.trunk != puzzle.answer {
    hint = hint_for(board, puzzle) else panic("there's no hint")
    said.push(explain(hint, board, puzzle.clues))
    board = hint.followed(board, puzzle)
  }

  said
}

// Each of these was checked by hand against the lesson's board.
test "the hints for the lesson on totals give their reasons" {
  expect all_hints(:hazel, 3) == [
    "The 2 at C2 has to reach right to D2. Otherwise it couldn't shelter 2 shelves.",
    "The 0 at E3 has to reach left to D3. Otherwise the 2 at C2 couldn't shelter 2 shelves.",
    "The 2 at C2 has to reach left to B2. Otherwise it couldn't shelter 2 shelves.",
    "Column C already has its 1 shelf, so C1 is bare.",
    "The 3 at D1 has to reach right to F1. Otherwise it couldn't shelter 3 shelves.",
  ]
}

test "a hint says which way a shelf would go round to a cell" {
  expect all_hints(:hazel, 4)[1..4] == [
    "C2 is bare. If the 0 at B2 reached right to there, it would shelter too many.",
    "The 0 at B2 has to reach left to F2. Otherwise the 2 at D1 couldn't shelter 2 shelves.",
    "E2 is bare. If the 0 at B2 reached left to there, the 2 at D1 couldn't shelter 2 shelves.",
  ]
}

test "each kind of clash has its own words" {
  clues = Clues.of(sketch.read(["o=...", ".o..."]), [0, 1])
  expect trouble(:too_few(0), 1, clues) == "the 1 at A1 would shelter nothing"
  expect trouble(:too_many(1), 1, clues) == "it would shelter too many"
  expect trouble(:underfull(0), 0, clues) == "column A would be empty"
  expect trouble(:underfull(1), 0, clues) == "column B couldn't have 2 shelves"
  expect trouble(:overfull(1), 0, clues) == "column B would have too many"
}

test "one hint clears all that a full column rules out" {
  puzzle = puzzle_on(Tree { wood: :birch, number: 2 })
  board = Board(puzzle.clues.buds)
  hint = hint_for(board, puzzle) else panic("there's no hint")
  expect explain(hint, board, puzzle.clues)
    == "Column B already has its 1 shelf, so B1, B2 and B3 are bare."
  expect hint.followed(board, puzzle).marks.size == 3
}
