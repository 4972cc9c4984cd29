import ./forest { Tree, Wood, puzzle_on }
import ./play/hint { hint_for }

fn all_hints(wood: Wood, number: Int) -> List<Text> {
  puzzle = puzzle_on(Tree { wood, number })
  var board = Board(puzzle.clues.buds), said = List<Text>()
  while board.trunk != puzzle.answer {
    hint = hint_for(board, puzzle) else panic("there's no hint")
    said.push(explain(hint, board, puzzle.clues))
    board = hint.followed(board, puzzle.answer)
  }

  said
}

// Each of these was checked by hand against the lesson's board.
test "the hints for the lesson on totals give their reasons" {
  expect all_hints(:hazel, 3) == [
    "The 2 at C2 has to reach right to D2. Otherwise it couldn't shelter 2 shelves.",
    "The 0 at E3 has to reach left to D3. Otherwise the 2 at C2 couldn't shelter 2 shelves.",
    "The 2 at C2 has to reach left to B2. Otherwise it couldn't shelter 2 shelves.",
    "C1 is bare. Column C already has its 1 shelf.",
    "The 3 at D1 has to reach right to F1. Otherwise it couldn't shelter 3 shelves.",
  ]
}

test "a hint says which way a shelf would go round to a cell" {
  expect all_hints(:hazel, 4)[1..4] == [
    "C2 is bare. If the 0 at B2 reached right to there, it would shelter too many.",
    "The 0 at B2 has to reach left to F2. Otherwise the 2 at D1 couldn't shelter 2 shelves.",
    "E2 is bare. If the 0 at B2 reached left to there, the 2 at D1 couldn't shelter 2 shelves.",
  ]
}

test "a hint can argue from a total that would fall short, or from a 1" {
  hints = all_hints(:beech, 1)
  expect hints.has(
    "The 3 at E2 has to reach right to A2. Otherwise column A couldn't have 6 shelves."
  )
  expect hints.has(
    "The 0 at B6 has to reach right to C6. Otherwise the 1 at E5 would shelter nothing."
  )
}
