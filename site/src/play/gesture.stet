// One press of the pointer, from when it goes down until it's lifted.
import ../rules/board { Board }
import ../rules/shelf { Cell, Side, distance }
import ../rules/trunk { End, Trunk }

// A place under the pointer. Its column keeps counting past the seam, in both directions, and its
// row may be off the bark.
pub data Spot { row: Int, column: Int }

pub fn Spot.cell(self, trunk: Trunk) -> Cell? {
  if not (0 <= @row < trunk.height) { return none }
  Cell { row: @row, column: @column.floor_mod(trunk.girth) }
}

// A shelf that's held. If it's held by its root, the first move chooses the side.
data Grip { shelf: Size, root_column: Int, side: Side? }

type Tool = stretch(Grip) | mark | erase

pub type Gesture {
  pub readonly before: Board,
  tool: Tool,
  last: Spot,

  // The board as it would be if the pointer were lifted now.
  pub readonly board: Board,

  // Whether the shelf that's held has no room to follow the pointer.
  pub readonly is_blocked: Bool = false,
}
  // A drag changes no shelf but the one that it holds, and a stroke on the bark changes none.
  claim @board.trunk.has_roots_of(@before.trunk)
  claim every i, shelf in @board.trunk.shelves {
    shelf == @before.trunk.shelves[i] or (@tool is :stretch(grip) and grip.shelf == i)
  }

  // A mark only goes if it's rubbed out, or while a shelf is over it.
  claim every cell in @before.marks {
    @board.marks.has(cell) or @board.trunk.is_covered(cell) or @tool == :erase
  }

// A press on a shelf takes hold of it, and a press on the bark adds or removes marks.
pub fn Gesture.begin(board: Board, spot: Spot) -> Gesture? {
  claim if result is some(gesture) { gesture.before == board }
  claim if result is some(gesture) and spot.cell(board.trunk) is some(pressed) {
    gesture.held_shelf() == board.trunk.shelf_at(pressed)
  }

  cell = try spot.cell(board.trunk)
  if board.trunk.shelf_at(cell) is some(shelf) {
    offset = offset_in(board.trunk, shelf, cell)
    grip = Grip { shelf, root_column: spot.column - offset, side: side_of(offset) }
    return Gesture { before: board, tool: :stretch(grip), last: spot, board }
  }

  tool: Tool = if board.marks.has(cell) { :erase } else { :mark }
  var gesture = Gesture { before: board, tool, last: spot, board }
  gesture.brush(spot)
  gesture
}

// How far right of its root a shelf's cell is, which is negative on the left.
pub fn offset_in(trunk: Trunk, index: Size, cell: Cell) -> Int {
  shelf = trunk.shelves[index]
  rightward = distance(shelf.root.column, cell.column, :right, trunk.girth)
  if rightward <= shelf.right { rightward } else { rightward - trunk.girth }
}

pub fn side_of(offset: Int) -> Side? {
  if offset == 0 { none } else if offset < 0 { :left } else { :right }
}

pub fn Gesture.held_shelf(self) -> Size? {
  if @tool is :stretch(grip) { grip.shelf } else { none }
}

pub fn Gesture.move_to(edit self, spot: Spot) {
  claim @before == old @before and @held_shelf() == old @held_shelf()

  match copy @tool {
    :stretch(grip) => if spot.column != @last.column { @pull(grip, spot.column - grip.root_column) }
    :mark | :erase => for passed in path(@last, spot) { @brush(passed) }
  }

  @last = spot
}

// The end that's held comes to the pointer. Past the root, it pulls the other end out instead.
fn Gesture.pull(edit self, grip: Grip, offset: Int) {
  proved require @tool == :stretch(grip)

  side = grip.side else (side_of(offset) else return)
  @tool = :stretch(Grip { ..grip, side })
  outward = if side == :right { offset } else { -offset }
  held = End { shelf: grip.shelf, side }
  other = End { shelf: grip.shelf, side: side.opposite() }

  // Starting afresh brings back any marks that the shelf has covered and left again.
  @board = @before
  @board.stretch(held, outward)
  @board.stretch(other, max(-outward, @before.trunk.reach(other)))
  @is_blocked = outward > @board.trunk.reach(held) or -outward > @board.trunk.reach(other)
}

fn Gesture.brush(edit self, spot: Spot) {
  proved require @tool is :mark | :erase

  if spot.cell(@board.trunk) is some(cell) { @board.set_mark(cell, @tool == :mark) }
}

// The spots after `from` on a straight line to `to`, since a quick pointer skips some.
fn path(from: Spot, to: Spot) -> List<Spot> {
  (down, across) = (to.row - from.row, to.column - from.column)
  steps = max(down.abs(), across.abs())
  List.filled_by(steps, i => Spot {
    row: from.row + down * (i + 1) / steps,
    column: from.column + across * (i + 1) / steps,
  })
}
