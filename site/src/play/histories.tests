// Things that can happen to a tree, for the tests of the book and of merging to play through.
import json
import time { Date }
import ../forest { Tree, puzzle_on }
import ../rules/board { Board }
import ../rules/shelf { Cell }
import ./progress { Progress, SavedBoard }
import ./saves

pub type Layout = bare | marked | stretched | won
pub type Step = lay(Layout) | hint | forget | reload

// What there was of a tree before hints were counted.
pub type Past = nothing | saved(Layout)

pub const trees = [Tree { wood: :hazel, number: 1 }, Tree { wood: :hazel, number: 3 }]

pub fn board_of(layout: Layout, tree: Tree) -> Board {
  puzzle = puzzle_on(tree)
  var board = Board(if layout == :won { puzzle.answer } else { puzzle.clues.buds })
  if layout == :marked { board.set_mark(Cell { row: 0, column: 0 }, true) }
  if layout == :stretched { board.stretch(board.trunk.ends()[1], 1) }
  board
}

// The first of the trees has this past.
pub fn progress_with(past: Past) -> Progress {
  :saved(layout) = past else return Progress()
  SavedBoard { reaches, marks } = SavedBoard.of(board_of(layout, trees[0]))
  solved: List<Text> = if layout == :won { ["hazel-1"] } else { [] }
  saves.progress_in(
    saves.text(boards: [saves.board("hazel-1", reaches, marks: marks)], solved: solved)
  )
}

pub fn take_step(edit progress: Progress, tree: Tree, step: Step) {
  before = progress.board_on(tree, puzzle_on(tree).clues.buds)
  match step {
    :lay(layout) => {
      won_on = if layout == :won { Date.of(2027, 1, 9) } else { none }
      progress.apply_move(tree, before, board_of(layout, tree), won_on)
    }
    :hint => progress.count_hint(tree, before)
    :forget => progress.forget(progress.question_about(tree))
    :reload => progress = saves.progress_in(json.encode(progress))
  }
}
