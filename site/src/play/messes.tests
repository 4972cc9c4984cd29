// What the tests of hints share: boards in any state, and the hints that lead on from them.
import ../pins
import ../rules/board { Board }
import ../rules/shelf { Cell }
import ../rules/sketch
import ../solver/puzzle { Puzzle }
import ../solver/slides { sliding_columns }
import ./hint { Hint, hint_for }

// Setting a tree afresh for each run would be slow, so this starts from its answer.
pub fn puzzle_from(rows: [Text]) -> Puzzle {
  answer = sketch.read(rows.map(row => row[..]))
  Puzzle.of(answer, sliding_columns(answer)) else panic("it isn't a puzzle")
}

// Any lesson, or the first tree of any wood.
pub fn pinned_puzzle(choice: u8) -> Puzzle { puzzle_from(pins.all[choice % pins.all.size].answer) }

// The first two may well be wrong. The others are right, though they may be far ahead of the
// solver.
pub type Scribble =
  | stretch(end: u8, reach: u8)
  | mark(u8)
  | guess_reach(end: u8, reach: u8)
  | guess_mark(u8)

pub fn scribbled(puzzle: Puzzle, scribbles: [Scribble]) -> Board {
  var board = Board(puzzle.clues.buds)
  (answer, ends) = (puzzle.answer, puzzle.answer.ends())
  cells = List.filled_by(answer.height * answer.girth, i => Cell {
    row: i / answer.girth,
    column: i % answer.girth,
  })

  bare = cells.filter(cell => not answer.is_covered(cell))
  for scribble in scribbles {
    match scribble {
      :stretch(end, reach) => board.stretch(ends[end % ends.size], reach % answer.girth)
      :mark(cell) => board.set_mark(cells[cell % cells.size], true)
      :guess_reach(end, reach) => {
        chosen = ends[end % ends.size]
        board.stretch(chosen, reach % (answer.reach(chosen) + 1))
      }
      :guess_mark(cell) => board.set_mark(bare[cell % bare.size], true)
    }
  }

  board
}

// Each hint from here to the solution, with the board that it's for. Each has to change the board,
// and there has to be one for as long as it's unsolved.
pub fn hints_to_finish(take board: Board, puzzle: Puzzle) -> List<(Board, Hint)> {
  var found = List<(Board, Hint)>()
  while board.trunk != puzzle.answer {
    if found.size == 400 { panic("the hints never finished") }
    hint = hint_for(board, puzzle) else panic("there's no hint")
    after = hint.followed(board, puzzle)
    expect after != board
    found.push((replace(edit board, after), hint))
  }

  found
}
