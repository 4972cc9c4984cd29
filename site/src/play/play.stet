// A puzzle that someone is playing, and the moves that they can make.
import ../forest { Tree }
import ../rules/board { Board }
import ../rules/shelf { Cell }
import ../solver/puzzle { Puzzle }
import ./gesture { Gesture, Spot }
import ./tally { Tally }

pub type Play {
  pub readonly tree: Tree,
  pub readonly puzzle: Puzzle,

  // A gesture doesn't change this until it ends, so one that's interrupted leaves no trace.
  pub readonly board: Board,
  pub readonly gesture: Gesture? = none,

  // The cell that the player is pointing at.
  pub readonly cursor: Cell? = none,
}

pub fn Play.new(tree: Tree, take puzzle: Puzzle, take board: Board) -> Play {
  require puzzle.clues.buds.is_within(board.trunk)

  Play { tree, puzzle, board }
}

// The board that's on the screen.
pub fn Play.shown(self) -> read Board {
  if @gesture is some(gesture) { gesture.board } else { @board }
}

pub fn Play.is_solved(self) -> Bool {
  claim result == @puzzle.clues.is_solved_by(@board.trunk)

  @board.trunk == @puzzle.answer
}

pub fn Play.tally(self) -> Tally { Tally.of(@shown().trunk, @puzzle.clues) }

// The shelf that's being held, or else the one that's pointed at.
pub fn Play.chosen_shelf(self) -> Size? {
  if @gesture is some(gesture) { gesture.held_shelf() } else { @board.trunk.shelf_at(try @cursor) }
}

pub fn Play.press(edit self, spot: Spot) {
  @cursor = spot.cell(@board.trunk)
  if not @is_solved() { @gesture = Gesture.begin(@board, spot) }
}

pub fn Play.point_at(edit self, spot: Spot) {
  @cursor = spot.cell(@board.trunk)
  if edit @gesture is some(gesture) { gesture.move_to(spot) }
}

pub fn Play.look_away(edit self) { @cursor = none }

pub fn Play.lift(edit self) {
  if @gesture.take() is some(gesture) { @board = gesture.board }
}

pub fn Play.cancel(edit self) { @gesture = none }
