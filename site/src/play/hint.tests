import ../forest { Tree, Wood, puzzle_on }
import ../rules/helpers { Sprout, trunk_from }
import ../solver/slides { sliding_columns }
import ./messes { Scribble, hints_to_finish, pinned_puzzle, puzzle_from, scribbled }

test "hints alone solve a tree of every wood" {
  set_time_limit(120s)
  puzzle = puzzle_on(Tree {
    wood: each(Wood.hazel, Wood.birch, Wood.beech, Wood.pine, Wood.oak),
    number: each(2, 4),
  })

  _ = hints_to_finish(Board(puzzle.clues.buds), puzzle)
}

test "hints lead out of any mess, in every lesson and wood" (
  choice: u8,
  scribbles: List<Scribble>,
) {
  set_time_limit(120s)
  puzzle = pinned_puzzle(choice)
  _ = hints_to_finish(scribbled(puzzle, scribbles), puzzle)
}

test "hints lead out of any mess on a birch whose hints begin with a full column" (
  scribbles: List<Scribble>,
) {
  puzzle = puzzle_from(["o..===", "o.=o.=", "..o.o=", ".o==.."])
  _ = hints_to_finish(scribbled(puzzle, scribbles), puzzle)
}

test "hints lead out of any mess in puzzles that no recipe would set" (
  sprouts: List<Sprout>,
  scribbles: List<Scribble>,
) {
  answer = trunk_from(sprouts)
  if not answer.shelves.is_empty() and Puzzle.of(answer, sliding_columns(answer)) is some(puzzle) {
    _ = hints_to_finish(scribbled(puzzle, scribbles), puzzle)
  }
}

// Every board that has no mistake: each end at each reach up to the answer's, with each choice of
// bare cells marked.
fn sound_boards(puzzle: Puzzle) -> List<Board> {
  var boards: List<Board> = [Board(puzzle.clues.buds)]
  for end in puzzle.answer.ends() {
    boards = boards.flat_map(board => List.filled_by(puzzle.answer.reach(end) + 1, reach => {
      var grown = copy board
      grown.stretch(end, reach)
      grown
    }))
  }

  for row in 0..puzzle.answer.height {
    for column in 0..puzzle.answer.girth {
      if puzzle.answer.is_covered(Cell { row, column }) { continue }
      var marked = copy boards
      for edit board in marked { board.set_mark(Cell { row, column }, true) }
      boards.append(marked)
    }
  }

  boards
}

test "a lesson or the first birch has a hint on every unsolved board that has no mistake" {
  set_time_limit(120s)
  puzzle = pinned_puzzle(each(0, 1, 2, 3, 4))
  for board in sound_boards(puzzle) {
    expect board.trunk == puzzle.answer or hint_for(board, puzzle) is not none
  }
}
