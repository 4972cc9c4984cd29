// A puzzle that someone is playing, and the moves that they can make.
import extra/undo { History }
import ../forest { Tree }
import ../rules/board { Board }
import ../rules/shelf { Cell, Side }
import ../rules/trunk { End }
import ../solver/puzzle { Puzzle }
import ./gesture { Gesture, Spot, offset_in, side_of }
import ./hint { Hint, hint_for }
import ./tally { Tally }

// A try at stretching or shortening a shelf by the keys. Its number tells it from the one before.
pub data Nudge { shelf: Size, number: Int }

pub type Play {
  pub readonly tree: Tree,
  pub readonly puzzle: Puzzle,

  // A gesture doesn't change this until it ends, so one that's interrupted leaves no trace.
  pub readonly board: Board,
  pub readonly gesture: Gesture? = none,

  // The cell that the player is pointing at.
  pub readonly cursor: Cell? = none,

  // How many columns the bark has been rolled to the left. It keeps counting past a whole turn.
  pub readonly roll: Int = 0,

  // A hint is about the board as it was when it was asked for, so any change takes it away, even
  // one in the middle of a drag.
  pub readonly hint: Hint? = none,

  // The end that the keys had no room to stretch, until the cursor moves or the board changes.
  pub readonly blocked: End? = none,
  pub readonly last_nudge: Nudge? = none,

  // The board that the player is being asked whether to clear.
  pub readonly asked_about: Board? = none,
  history: History<Board> = History.new(),

  // What the tree's record said when this game last looked.
  times_forgotten: Size,
}
  // The hint on the screen is right for the board on the screen.
  claim if @hint is some(hint) {
    hint.is_right_for(@board, @puzzle) and if @gesture is some(gesture) { gesture.board == @board }
  }

  // A gesture grew from the board as it is now, so lifting it can't bring back an older one.
  claim if @gesture is some(gesture) { gesture.before == @board }

  // An end that's called blocked has no room, and is the one under the cursor.
  claim if @blocked is some(end) {
    end.shelf < @board.trunk.shelves.size
      and @board.trunk.reach(end) == @board.trunk.room(end)
      and @cursor == @board.cell_at(end, @board.trunk.reach(end))
  }

  // The question of starting over never outlasts the board that it was asked of.
  claim if @asked_about is some(board) { board == @board }

  // A solved puzzle has no gesture or hint that could spoil it.
  claim if @board.trunk == @puzzle.answer { @gesture is none and @hint is none }

pub fn Play.new(
  tree: Tree,
  take puzzle: Puzzle,
  take board: Board,
  times_forgotten: Size = 0,
) -> Play {
  require puzzle.clues.buds.is_within(board.trunk)

  Play { tree, puzzle, board, times_forgotten }
}

// The board that's on the screen.
pub fn Play.shown(self) -> read Board {
  if @gesture is some(gesture) { gesture.board } else { @board }
}

pub fn Play.is_solved(self) -> Bool {
  claim result == @puzzle.clues.is_solved_by(@board.trunk)

  @board.trunk == @puzzle.answer
}

pub fn Play.tally(self) -> Tally {
  claim result.is_true_of(@shown().trunk, @puzzle.clues)

  Tally.of(@shown().trunk, @puzzle.clues)
}

// The shelf that's being held, or else the one that's pointed at.
pub fn Play.chosen_shelf(self) -> Size? {
  if @gesture is some(gesture) { gesture.held_shelf() } else { @board.trunk.shelf_at(try @cursor) }
}

fn Play.put_cursor(edit self, cell: Cell?) {
  if cell != @cursor { @blocked = none }
  @cursor = cell
}

pub fn Play.press(edit self, spot: Spot) {
  claim @board == old @board

  @put_cursor(spot.cell(@board.trunk))
  if not @is_solved() { @gesture = Gesture.begin(@board, spot) }
  if @gesture is some(gesture) and gesture.board != @board { @hint = none }
}

pub fn Play.point_at(edit self, spot: Spot) {
  claim @board == old @board

  @put_cursor(spot.cell(@board.trunk))
  if edit @gesture is some(gesture) {
    gesture.move_to(spot)
    if gesture.board != @board { @hint = none }
  }
}

pub fn Play.look_away(edit self) {
  claim @board == old @board

  @put_cursor(none)
}

// Takes away all that was said or asked of the board, which is about to change.
fn Play.clear_remarks(edit self) {
  @hint = none
  @blocked = none
  @asked_about = none
}

pub fn Play.lift(edit self) {
  claim @board == old @shown() and @gesture is none

  if @gesture.take() is some(gesture) { @commit(gesture.board) }
}

pub fn Play.cancel(edit self) {
  claim @board == old @board and @gesture is none

  @gesture = none
}

// A move that changes nothing isn't a step to undo.
fn Play.commit(edit self, board: Board) {
  // The only move that takes a solved puzzle apart is starting over.
  proved require not @is_solved() or board == Board(@puzzle.clues.buds)
  claim @board == board and @gesture is none

  @gesture = none
  if board == @board { return }
  @clear_remarks()
  @history.record(replace(edit @board, board))
}

// Follows another tab's moves, or the forgetting of this tree, which may leave the board as it was.
// The steps to undo are dropped, since they'd erase that tab's work or bring the forgotten back.
pub fn Play.take_up(edit self, board: Board, times_forgotten: Size) {
  require @puzzle.clues.buds.is_within(board.trunk)
  claim @board == board and @roll == old @roll and @cursor == old @cursor
  claim if board == old @board and times_forgotten == old @times_forgotten {
    identical(self, old self)
  } else {
    not @can_undo() and not @can_redo() and @hint is none and @gesture is none
  }

  if board == @board and times_forgotten == @times_forgotten { return }
  @times_forgotten = times_forgotten
  @gesture = none
  @clear_remarks()
  @history.clear()
  @board = board
}

pub fn Play.can_undo(self) -> Bool { @history.can_undo() }

pub fn Play.can_redo(self) -> Bool { @history.can_redo() }

pub fn Play.undo(edit self) {
  claim @gesture is none

  @gesture = none
  if not @can_undo() { return }
  @clear_remarks()
  @history.undo(edit @board)
}

pub fn Play.redo(edit self) {
  claim @gesture is none

  @gesture = none
  if not @can_redo() { return }
  @clear_remarks()
  @history.redo(edit @board)
}

pub fn Play.is_untouched(self) -> Bool { @board == Board(@puzzle.clues.buds) }

pub fn Play.ask_to_start_over(edit self) {
  claim @asked_about == @board and @gesture is none
  claim @board == old @board and identical(@history, old @history)

  @gesture = none
  @asked_about = @board
}

pub fn Play.keep_board(edit self) {
  claim @asked_about is none and @board == old @board and identical(@history, old @history)

  @asked_about = none
}

// An answer that comes after its question has gone clears nothing.
pub fn Play.start_over(edit self) {
  claim @board
    == if old @asked_about == old @board { Board(@puzzle.clues.buds) } else { old @board }
  claim @asked_about is none

  if @asked_about.take() is not none { @commit(Board(@puzzle.clues.buds)) }
}

// The first call shows a hint, and the next one makes its move.
pub fn Play.take_hint(edit self) {
  // It makes no move but the one that it has shown.
  claim @board
    == if old @hint is some(hint) { hint.followed(old @board, @puzzle) } else { old @board }

  @gesture = none
  if @hint is some(hint) {
    @commit(hint.followed(@board, @puzzle))
  } else if not @is_solved() {
    @hint = hint_for(@board, @puzzle) else panic("an unsolved board has no hint")
  }
}

pub fn Play.put_hint_away(edit self) {
  claim @hint is none and @board == old @board and identical(@history, old @history)

  @hint = none
}

// Rolling moves the seam, so that a shelf that crosses it can be seen whole.
pub fn Play.roll_by(edit self, columns: Int) {
  // A drag can't go on, since the pointer is now over another column.
  claim @gesture is none and @board == old @board and @roll == old @roll + columns

  @gesture = none
  @roll += columns
}

// Moves the cursor by keys. It goes round the trunk, and stops at the top and the bottom.
pub fn Play.move_cursor(edit self, down: Int = 0, across: Int = 0) {
  claim @gesture is none and @board == old @board and @hint == old @hint

  trunk = @board.trunk
  spot = match @cursor {
    some(cell) => Spot {
      row: (cell.row + down).clamp(0, trunk.height - 1),
      column: cell.column + across,
    }
    none => Spot { row: 0, column: @roll }
  }

  @gesture = none
  @put_cursor(spot.cell(@board.trunk))
}

// Moves the end on the cursor's side of its shelf by one cell, and takes the cursor along.
pub fn Play.nudge(edit self, toward: Side) {
  claim if old @is_solved() { @board == old @board }

  // On a shelf, it either changes the board, or says that there's no room and leaves no step to
  // undo.
  claim if not old @is_solved()
      and old @cursor is some(cell)
      and old @board.trunk.is_covered(cell) {
    @hint is none and match @blocked {
      some(_) => @board == old @board and identical(@history, old @history)
      none => @board != old @board
    }
  }

  cell = @cursor else return
  shelf = @board.trunk.shelf_at(cell) else return
  if @is_solved() { return }

  end = End { shelf, side: side_of(offset_in(@board.trunk, shelf, cell)) else toward }
  var board = copy @board
  board.stretch(end, board.trunk.reach(end) + (if end.side == toward { 1 } else { -1 }))
  is_blocked = board.trunk.reach(end) == @board.trunk.reach(end)
  @put_cursor(board.cell_at(end, board.trunk.reach(end)))
  @commit(board)
  @hint = none
  if is_blocked { @blocked = end }
  @last_nudge = Nudge { shelf, number: (@last_nudge?.number else 0) + 1 }
}

pub fn Play.toggle_mark(edit self) {
  claim if old @is_solved() { @board == old @board }

  cell = @cursor else return
  @press(Spot { row: cell.row, column: cell.column })
  @lift()
}
