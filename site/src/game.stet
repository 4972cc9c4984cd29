// The state of the page: which tree is being played, and how far the player has got.
import json
import router
import storage
import time { Date }
import worker
import ./forest { Tree }
import ./play/daily
import ./play/play { Play }
import ./play/progress { Progress, Question, merged }

const storage_key = "shelves"

live saved = storage.slot(storage_key, Progress(), on.outside_change: follow_other_tab())

// `base` is what was stored when this tab last looked, and `ours` is that with the tab's own work.
data Unsaved { base: Progress, ours: Progress }

// After a failed save, the slot stops following other tabs, and can't add a change to what they've
// saved. So until a save succeeds, that's done here.
var unsaved: Unsaved? = none

live other_tabs = storage.watch(storage_key, on.outside_change: follow_while_unsaved())

pub live progress = @unsaved?.ours else @saved.value

// "today" only stays in the address for a moment after the page loads, so midnight can't move it.
var loaded_on = local_today()
live asks_for_today = router.query("tree") == "today"

// The address names the tree, so that it can be sent to a friend.
live named_tree = Tree.parse(router.query("tree") else "")

pub live tree = if @asks_for_today {
  daily.tree_on(@loaded_on)
} else {
  @named_tree else @progress.last_tree()
}

// The tree that was opened in place of one that doesn't exist, until the player carries on.
var stand_in: Tree? = none
pub live is_stand_in = @stand_in == @tree

// This is none while the setter is at work.
pub var current: Play? = none

// The board on the screen is the one that a reload would bring back.
tested claim if @current is some(play) {
  play.board == @progress.board_on(play.tree, play.puzzle.clues.buds)
}

// A hint that's on the screen has already cost its tree the unaided win.
tested claim if @current is some(play) and play.hint is not none {
  @progress.solved.has(play.tree.id())
    or not @progress.record_for(play.tree.id()).is_free_of_hints()
}

pub live is_solved = @current?.is_solved() == true

pub fn local_today() -> Date { time.date(Clock.now() + 1m * Window.utc_offset_minutes()) }

pub fn open(chosen: Tree) { router.step("?tree={chosen.id()}") }

// The player has used the bark or a tool, and so needn't be told of a bad address any longer.
pub fn carry_on() { @stand_in = none }

task name_the_tree {
  run while @named_tree is none

  if router.query("tree") is not none and not @asks_for_today { @stand_in = @tree }
  router.replace("?tree={@tree.id()}")
}

task set_puzzle {
  restart on @tree

  chosen = @tree
  @current = none
  if @stand_in != chosen { @stand_in = none }
  save((edit it) => it.visit(chosen))

  // If the worker can't be loaded, it's better to hold up the page than to have no puzzle.
  puzzle = await worker.run(() => forest.puzzle_on(chosen)) else forest.puzzle_on(chosen)
  board = @progress.board_on(chosen, puzzle.clues.buds)
  @current = Play(chosen, puzzle, board, times_forgotten: times_forgotten(chosen))
}

// Every move and hint goes through here, so that none goes unsaved.
pub fn make(move: fn(edit Play)) {
  var play = @current else return
  (before, had_hint) = (copy play.board, play.hint is not none)
  move(edit play)
  if play.board != before {
    won_on = if play.is_solved() { local_today() } else { none }
    save((edit it) => it.record(play.tree, before, play.board, won_on))
  } else if play.hint is not none and not had_hint {
    save((edit it) => it.count_hint(play.tree, play.board))
  } else {
    @current = play
    return
  }

  // Saving may bring word of another tab's moves. So the move or the hint is only shown after that,
  // and gives way to them if they were on this tree.
  @current = play
  follow_other_tab()
}

pub fn forget(question: Question) {
  save((edit it) => it.forget(question))
  follow_other_tab()
}

fn save(change: pure fn(edit Progress)) {
  catch_up()
  if @unsaved is some(unsaved) {
    var ours = copy unsaved.ours
    change(edit ours)
    @saved.set(ours)
  } else {
    @saved.change(change)
  }

  @unsaved = if @saved.has_failed { Unsaved { base: stored(), ours: @saved.value } } else { none }
}

// As in the slot, a new book stands in for text that's missing or can't be read.
fn stored() -> Progress {
  text = Storage.get(:local, storage_key) else return Progress()
  json.try_decode<Progress>(text) else Progress()
}

fn catch_up() {
  Unsaved { base, ours } = @unsaved else return
  theirs = stored()
  @unsaved = Unsaved { base: theirs, ours: merged(base, ours, theirs) }
}

// This saves nothing, since a tab that nobody is using could then overwrite another's next move.
fn follow_while_unsaved() {
  catch_up()
  follow_other_tab()
}

// If the same tree is open in two tabs, each takes up the other's moves.
fn follow_other_tab() {
  var play = @current else return
  play.take_up(@progress.board_on(play.tree, play.puzzle.clues.buds), times_forgotten(play.tree))
  @current = play
}

fn times_forgotten(tree: Tree) -> Size { @progress.record_for(tree.id()).times_forgotten }
