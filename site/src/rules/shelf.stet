// One shelf, on a grid whose left and right edges join.

pub const max_girth = 16

// The number of columns around the trunk.
pub type Girth = Int where 3 <= it <= max_girth

// Rows count down from the top, and columns count to the right.
pub type Row = Int where 0 <= it < 16
pub type Column = Int where 0 <= it < max_girth

// How many cells a shelf extends past its root on one side.
pub type Reach = Int where 0 <= it < max_girth

pub type Side = left | right

pub data Cell { row: Row, column: Column }

// A shelf grows through its root, which is the marked cell.
pub data Shelf { root: Cell, left: Reach = 0, right: Reach = 0 }

pub fn Side.opposite(self) -> Side {
  if self == :left { :right } else { :left }
}

// How many steps toward `side` lead from one column to another, crossing the seam if need be.
pub fn distance(from: Column, to: Column, side: Side, girth: Girth) -> Int {
  steps = if side == :right { to - from } else { from - to }
  if steps < 0 { steps + girth } else { steps }
}

// The column that's `steps` toward `side` from another.
pub fn column_at(from: Column, side: Side, steps: Reach, girth: Girth) -> Column {
  require from < girth and steps < girth
  claim result < girth and distance(from, result, side, girth) == steps

  column = if side == :right { from + steps } else { from - steps }
  if column < 0 { column + girth } else if column >= girth { column - girth } else { column }
}

pub fn Shelf.reach(self, side: Side) -> Reach {
  if side == :left { @left } else { @right }
}

pub fn Shelf.with_reach(self, side: Side, reach: Reach) -> Shelf {
  if side == :left { Shelf { ..self, left: reach } } else { Shelf { ..self, right: reach } }
}

pub fn Shelf.width(self) -> Int { @left + 1 + @right }

// The column of the last cell on one side.
pub fn Shelf.tip(self, side: Side, girth: Girth) -> Column {
  column_at(@root.column, side, @reach(side), girth)
}

pub fn Shelf.covers(self, column: Column, girth: Girth) -> Bool {
  column < girth
    and (distance(@root.column, column, :left, girth) <= @left
      or distance(@root.column, column, :right, girth) <= @right)
}

pub fn Shelf.is_at(self, cell: Cell, girth: Girth) -> Bool {
  @root.row == cell.row and @covers(cell.column, girth)
}

// Whether this is the same fungus as `other`, and reaches no further on either side.
pub fn Shelf.is_within(self, other: Shelf) -> Bool {
  @root == other.root and @left <= other.left and @right <= other.right
}

// The furthest that this shelf could reach toward `other`, in its own row, and still leave a cell
// between them.
pub fn Shelf.room_before(self, other: Shelf, side: Side, girth: Girth) -> Int {
  distance(@root.column, other.root.column, side, girth) - other.reach(side.opposite()) - 2
}

pub fn Shelf.is_clear_of(self, other: Shelf, girth: Girth) -> Bool {
  @root.row != other.root.row
    or (@left <= @room_before(other, :left, girth) and @right <= @room_before(other, :right, girth))
}
