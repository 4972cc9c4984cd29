// Clues that have exactly one solution.
import ../rules/board { Board }
import ../rules/clues { Clues }
import ../rules/trunk { End, Trunk }
import ./steps { next_steps, take_step }

pub type Puzzle {
  pub readonly clues: Clues,
  pub readonly answer: Trunk,

  // How many rounds of steps it takes to solve, where each round needs the one before.
  pub readonly depth: Int,
}
  claim @clues.is_solved_by(@answer)
  claim every trunk: Trunk {
    if @clues.is_solved_by(trunk) { trunk == @answer }
  }

// This is none unless the solver's steps, with no guessing, settle every end.
pub fn Puzzle.of(clues: Clues) -> Puzzle? {
  claim if result is some(puzzle) { puzzle.clues == clues }

  var board = Board(clues.buds), depth = 0
  while not board.is_settled() {
    invariant every trunk: Trunk {
      if clues.is_solved_by(trunk) { board.leads_to(trunk) }
    }

    steps = next_steps(board, clues)
    if steps.is_empty() { return none }
    for step in steps { take_step(edit board, step) }

    depth += 1
  }

  if not clues.is_solved_by(board.trunk) { return none }
  Puzzle { clues, answer: board.trunk, depth }
}

// The setter's promise: moving an end of the answer, by any distance, always changes some clue.
pub proof fn no_end_can_slide(puzzle: Puzzle, slid: Trunk, end: End) {
  require puzzle.answer.has_roots_of(slid) and end.shelf < slid.shelves.size
  require slid.reach(end) != puzzle.answer.reach(end)
  claim not puzzle.clues.is_solved_by(slid)
}
