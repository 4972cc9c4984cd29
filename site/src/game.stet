// The state of the page: which tree is being played, and how far the player has got.
import router
import storage
import time { Date }
import worker
import ./forest { Tree }
import ./play/daily
import ./play/play { Play }
import ./play/progress { Progress, Question }

live saved = storage.slot("shelves", Progress(), on.outside_change: follow_other_tab())

pub live progress = @saved.value

// "today" only stays in the address for a moment after the page loads, so midnight can't move it.
var loaded_on = local_today()
live asks_for_today = router.query("tree") == "today"

// The address names the tree, so that it can be sent to a friend.
live named_tree = Tree.parse(router.query("tree") else "")

pub live tree = if @asks_for_today {
  daily.tree_on(@loaded_on)
} else {
  @named_tree else @progress.last_tree()
}

// The tree that was opened in place of one that doesn't exist, until the player carries on.
var stand_in: Tree? = none
pub live is_stand_in = @stand_in == @tree

// This is none while the setter is at work.
pub var current: Play? = none

// The board on the screen is the one that a reload would bring back.
tested claim if @current is some(play) {
  play.board == @progress.board_on(play.tree, play.puzzle.clues.buds)
}

// A hint that's on the screen has already cost its tree the unaided win.
tested claim if @current is some(play) and play.hint is not none {
  @progress.solved.has(play.tree.id())
    or not @progress.record_for(play.tree.id()).is_free_of_hints()
}

pub live is_solved = @current?.is_solved() == true

pub fn local_today() -> Date { time.date(Clock.now() + 1m * Window.utc_offset_minutes()) }

pub fn open(chosen: Tree) { router.step("?tree={chosen.id()}") }

// The player has used the bark or a tool, and so needn't be told of a bad address any longer.
pub fn carry_on() { @stand_in = none }

task name_the_tree {
  run while @named_tree is none

  if router.query("tree") is not none and not @asks_for_today { @stand_in = @tree }
  router.replace("?tree={@tree.id()}")
}

task set_puzzle {
  restart on @tree

  chosen = @tree
  @current = none
  if @stand_in != chosen { @stand_in = none }
  @saved.change(it => it.visit(chosen))

  // If the worker can't be loaded, it's better to hold up the page than to have no puzzle.
  puzzle = await worker.run(() => forest.puzzle_on(chosen)) else forest.puzzle_on(chosen)
  board = @progress.board_on(chosen, puzzle.clues.buds)
  @current = Play(chosen, puzzle, board, times_forgotten: times_forgotten(chosen))
}

// Every move and hint goes through here, so that none goes unsaved.
pub fn make(move: fn(edit Play)) {
  var play = @current else return
  (before, had_hint) = (copy play.board, play.hint is not none)
  move(edit play)
  if play.board != before {
    won_on = if play.is_solved() { local_today() } else { none }
    @saved.change(it => it.record(play.tree, before, play.board, won_on))
  } else if play.hint is not none and not had_hint {
    @saved.change(it => it.count_hint(play.tree, play.board))
  } else {
    @current = play
    return
  }

  // Saving may bring word of another tab's moves. So the move or the hint is only shown after that,
  // and gives way to them if they were on this tree.
  @current = play
  follow_other_tab()
}

pub fn forget(question: Question) {
  @saved.change(it => it.forget(question))
  follow_other_tab()
}

// If the same tree is open in two tabs, each takes up the other's moves.
fn follow_other_tab() {
  var play = @current else return
  play.take_up(@progress.board_on(play.tree, play.puzzle.clues.buds), times_forgotten(play.tree))
  @current = play
}

fn times_forgotten(tree: Tree) -> Size { @progress.record_for(tree.id()).times_forgotten }
