// The game on the open tree. It sets the puzzle, and hands every move and hint on to be saved.
import worker
import ./address
import ./calendar
import ./forest { Tree }
import ./play/play { Play }
import ./play/progress { Question }
import ./saving

// This is none while the setter is at work.
pub var current: Play? = none

// The board on the screen is the one that a reload would bring back.
tested claim if @current is some(play) {
  play.board == saving.progress.board_on(play.tree, play.puzzle.clues.buds)
}

// A hint that's on the screen has already cost its tree the unaided win.
tested claim if @current is some(play) and play.hint is not none {
  saving.progress.solved.has(play.tree.id())
    or not saving.progress.record_for(play.tree.id()).is_free_of_hints()
}

pub live is_solved = @current?.is_solved() == true

task set_puzzle {
  restart on address.tree

  chosen = address.tree
  @current = none
  saving.save((edit it) => it.visit(chosen))

  // If the worker can't be loaded, it's better to hold up the page than to have no puzzle.
  puzzle = await worker.run(() => forest.puzzle_on(chosen)) else forest.puzzle_on(chosen)
  board = saving.progress.board_on(chosen, puzzle.clues.buds)
  @current = Play(chosen, puzzle, board, times_forgotten: times_forgotten(chosen))
}

// Every move and hint goes through here, so that none goes unsaved.
pub fn make(move: fn(edit Play)) {
  var play = @current else return
  (before, had_hint) = (copy play.board, play.hint is not none)
  move(edit play)
  if play.board != before {
    won_on = if play.is_solved() { calendar.today() } else { none }
    saving.save((edit it) => it.apply_move(play.tree, before, play.board, won_on))
  } else if play.hint is not none and not had_hint {
    saving.save((edit it) => it.count_hint(play.tree, play.board))
  } else {
    @current = play
    return
  }

  // Saving may bring word of another tab's moves. So the move or the hint is only shown after that,
  // and gives way to them if they were on this tree.
  @current = play
  take_up_progress()
}

pub fn forget(question: Question) {
  saving.save((edit it) => it.forget(question))
  take_up_progress()
}

// Brings the game into line with the progress. That's how it learns of another tab's moves on this
// tree, and that the tree has been forgotten, whether by another tab or by this one.
pub fn take_up_progress() {
  var play = @current else return
  board = saving.progress.board_on(play.tree, play.puzzle.clues.buds)
  play.take_up(board, times_forgotten(play.tree))
  @current = play
}

fn times_forgotten(tree: Tree) -> Size { saving.progress.record_for(tree.id()).times_forgotten }
