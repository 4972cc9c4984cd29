// Clues that have exactly one solution.
import ../rules/board { Board }
import ../rules/clues { Clues, is_unnoticed_slide, needs_total, slide_changes_one_total }
import ../rules/shelf { Column }
import ../rules/trunk { End, Trunk }
import ./steps { next_steps, take_step }

pub type Puzzle {
  pub readonly clues: Clues,
  pub readonly answer: Trunk,

  // How many rounds of steps it takes to solve, where each round needs the one before.
  pub readonly depth: Int,
}
  claim @clues.is_solved_by(@answer)
  claim every trunk: Trunk {
    if @clues.is_solved_by(trunk) { trunk == @answer }
  }

  // The clues give away no part of any shelf but its root.
  claim every bud in @clues.buds.shelves { bud.width() == 1 }

  // A total is shown wherever an end could otherwise slide, and nowhere else.
  claim every column, total in @clues.totals { (total is not none) == needs_total(@answer, column) }

// This is none unless the solver can find `answer` from its numbers and the totals that are shown.
pub fn Puzzle.of(answer: Trunk, shown: [Column]) -> Puzzle? {
  proved require every column in shown { needs_total(answer, column) }
  claim if result is some(puzzle) { puzzle.answer == answer }

  clues = Clues.of(answer, shown)
  (_, depth) = try solve(clues)
  Puzzle { clues, answer, depth }
}

// The one solution, and how many rounds of steps it took. This is none unless the solver's steps,
// with no guessing, settle every end.
fn solve(clues: Clues) -> (Trunk, Int)? {
  claim if result is some((answer, _)) {
    clues.is_solved_by(answer) and every trunk: Trunk {
      if clues.is_solved_by(trunk) { trunk == answer }
    }
  }

  var board = Board(clues.buds), depth = 0
  while not board.is_settled() {
    invariant every trunk: Trunk {
      if clues.is_solved_by(trunk) { board.leads_to(trunk) }
    }

    steps = next_steps(board, clues)
    if steps.is_empty() { return none }
    for step in steps { take_step(edit board, step) }

    depth += 1
  }

  if not clues.is_solved_by(board.trunk) { return none }
  (board.trunk, depth)
}

// The setter's promise: moving an end of the answer, by any distance, always changes some clue.
pub proof fn no_end_can_slide(puzzle: Puzzle, slid: Trunk, end: End) {
  require puzzle.answer.has_roots_of(slid) and end.shelf < slid.shelves.size
  require slid.reach(end) != puzzle.answer.reach(end)
  claim not puzzle.clues.is_solved_by(slid)
}

// No total gives more away than it has to: with any one of them hidden, there's a second solution.
pub proof fn no_total_is_spare(puzzle: Puzzle, column: Column) {
  require column < puzzle.clues.totals.size and puzzle.clues.totals[column] is not none

  spec fewer = Clues { ..puzzle.clues, totals: puzzle.clues.totals.with_item_at(column, none) }
  claim any other: Trunk { other != puzzle.answer and fewer.is_solved_by(other) }

  prove every slid: Trunk {
    every end: End {
      if slid.total(column) != puzzle.answer.total(column)
          and is_unnoticed_slide(puzzle.answer, end, slid) {
        slid != puzzle.answer and fewer.is_solved_by(slid)
      }
    }
  } by {
    slide_changes_one_total(puzzle.answer, end, slid)
  }
}
