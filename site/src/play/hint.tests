import ../forest { Tree, Wood, puzzle_on }
import ../rules/helpers { Small }
import ../rules/sketch
import ../solver/slides { sliding_columns }

// Each hint has to change the board, and there has to be one for as long as it's unsolved.
fn expect_hints_to_finish(take board: Board, puzzle: Puzzle) {
  for _ in 0..400 {
    if board.trunk == puzzle.answer { return }
    hint = hint_for(board, puzzle) else panic("there's no hint")
    after = hint.followed(board, puzzle)
    expect after != board
    board = after
  }

  panic("the hints never finished")
}

test "hints alone solve a tree of every wood" {
  set_time_limit(120s)
  puzzle = puzzle_on(Tree {
    wood: each(Wood.hazel, Wood.birch, Wood.beech, Wood.pine, Wood.oak),
    number: each(2, 4),
  })

  expect_hints_to_finish(Board(puzzle.clues.buds), puzzle)
}

type Blunder = stretch(end: u8, reach: Small) | mark(row: Small, column: Small)

// These are the answers of two birches. Setting them afresh for each run would be slow.
const answers = [[".=o=.o", "...==o", "..=o==", ".=o=.o"], ["o..===", "o.=o.=", "..o.o=", ".o==.."]]

test "hints lead out of any mess" (is_first: Bool, blunders: List<Blunder>) {
  answer = sketch.read(answers[Int(is_first)])
  puzzle = Puzzle.of(answer, sliding_columns(answer)) else panic("it isn't a puzzle")
  var board = Board(puzzle.clues.buds)
  ends = board.trunk.ends()
  for blunder in blunders {
    match blunder {
      :stretch(end, reach) => board.stretch(ends[Int(end) % ends.size], reach)
      :mark(row, column) => board.set_mark(Cell { row: row % 4, column: column % 6 }, true)
    }
  }

  expect_hints_to_finish(board, puzzle)
}
