// A trunk and its shelves: where they may grow, and which ones shelter which.
import ./shelf { Cell, Column, Girth, Reach, Shelf, Side, distance }

pub type Height = Int where 1 <= it <= 16

// One end of the shelf that has this index.
pub data End { shelf: Size, side: Side }

// Only this file can change a trunk, so no other code can make two shelves touch.
pub type Trunk {
  pub readonly height: Height,
  pub readonly girth: Girth,
  pub readonly shelves: List<Shelf>,
}
  claim every shelf in @shelves { fits(shelf, @height, @girth) }
  claim every i, a in @shelves {
    every j, b in @shelves { i == j or a.is_clear_of(b, @girth) }
  }

// A shelf can't ring the trunk, since its own two ends would touch.
fn fits(shelf: Shelf, height: Height, girth: Girth) -> Bool {
  shelf.root.row < height and shelf.root.column < girth and shelf.width() < girth
}

pub fn Trunk.new(height: Height, girth: Girth) -> Trunk { Trunk { height, girth, shelves: [] } }

// Returns false if the shelf doesn't fit, or would touch another.
pub fn Trunk.add(edit self, shelf: Shelf) -> ignorable Bool {
  if not fits(shelf, @height, @girth) { return false }
  if not @shelves.all(other => shelf.is_clear_of(other, @girth)) { return false }
  @shelves.push(shelf)
  true
}

pub fn Trunk.remove(edit self, index: Size) { @shelves.remove(index) }

// The same fungi, each cut back to its root.
pub fn Trunk.buds(self) -> Trunk {
  claim every other: Trunk { result.is_within(other) == @has_roots_of(other) }

  Trunk { ..self, shelves: @shelves.map(shelf => Shelf { root: shelf.root }) }
}

pub fn Trunk.has_roots_of(self, other: Trunk) -> Bool {
  @height == other.height
    and @girth == other.girth
    and @shelves.size == other.shelves.size
    and @shelves.size.all_below(i => @shelves[i].root == other.shelves[i].root)
}

// Whether stretching these shelves could turn this trunk into `other`.
pub fn Trunk.is_within(self, other: Trunk) -> Bool {
  @has_roots_of(other) and @shelves.size.all_below(i => @shelves[i].is_within(other.shelves[i]))
}

pub fn Trunk.ends(self) -> List<End> {
  List.filled_by(@shelves.size * 2, i => End { shelf: i / 2, side: Side.all[i % 2] })
}

pub fn Trunk.reach(self, end: End) -> Reach {
  require end.shelf < @shelves.size
  claim never panics

  @shelves[end.shelf].reach(end.side)
}

// The furthest that an end can reach while every other end stays where it is.
pub fn Trunk.room(self, end: End) -> Reach {
  require end.shelf < @shelves.size
  claim never panics
  claim @reach(end) <= result <= @girth - 2 - @shelves[end.shelf].reach(end.side.opposite())
  claim every i, other in @shelves {
    i == end.shelf or @shelves[end.shelf].with_reach(end.side, result).is_clear_of(other, @girth)
  }

  // It's no shorter than it has to be.
  claim every grown: Trunk {
    if @is_within(grown) { grown.reach(end) <= result }
  }

  shelf = @shelves[end.shelf]
  var room = @girth - 2 - shelf.reach(end.side.opposite())
  for i, other in @shelves {
    invariant @reach(end) <= room <= @girth - 2 - shelf.reach(end.side.opposite())

    if i != end.shelf and other.root.row == shelf.root.row {
      room = min(room, shelf.room_before(other, end.side, @girth))
    }
  }

  room
}

// Moves an end as near to `reach` as it can go.
pub fn Trunk.stretch(edit self, end: End, reach: Int) {
  claim @height == old @height and @girth == old @girth
  claim @shelves == (old @shelves).with_item_at(
    end.shelf,
    (old @shelves)[end.shelf].with_reach(end.side, reach.clamp(0, (old self).room(end))),
  )

  allowed = reach.clamp(0, @room(end))
  @shelves[end.shelf] = @shelves[end.shelf].with_reach(end.side, allowed)
}

// The trunk that `stretch` would leave, for a proof to point to.
pub spec fn Trunk.stretched(self, end: End, reach: Reach) -> Trunk {
  require end.shelf < @shelves.size and reach <= @room(end)

  moved = @shelves[end.shelf].with_reach(end.side, reach)
  Trunk { ..self, shelves: @shelves.with_item_at(end.shelf, moved) }
}

pub fn Trunk.shelf_at(self, cell: Cell) -> Size? {
  @shelves.find_where(shelf => shelf.is_at(cell, @girth))
}

pub fn Trunk.is_covered(self, cell: Cell) -> Bool {
  @shelves.any(shelf => shelf.is_at(cell, @girth))
}

// How many shelves hang in a column.
pub fn Trunk.total(self, column: Column) -> Size {
  @shelves.count(shelf => shelf.covers(column, @girth))
}

// Whether `lower` lies beneath `upper` in this column, with nothing between them.
pub fn Trunk.shelters_in(self, upper: Shelf, lower: Shelf, column: Column) -> Bool {
  upper.root.row < lower.root.row
    and upper.covers(column, @girth)
    and lower.covers(column, @girth)
    and not @shelves.any(
      other => upper.root.row < other.root.row < lower.root.row and other.covers(column, @girth)
    )
}

pub fn Trunk.shelters(self, upper: Shelf, lower: Shelf) -> Bool {
  @girth.any_below(column => @shelters_in(upper, lower, column))
}

// This counts shelves and not cells, so each counts once however much of it is covered.
pub fn Trunk.sheltered_count(self, upper: Shelf) -> Size {
  @shelves.count(lower => @shelters(upper, lower))
}

// The rule that shelves never touch, said of cells: two that are side by side, even across the
// seam, can't belong to different shelves, and no cell belongs to two.
pub proof fn shelves_never_touch(trunk: Trunk, i: Size, j: Size, cell: Cell) {
  require i < trunk.shelves.size and j < trunk.shelves.size and i != j
  require trunk.shelves[i].is_at(cell, trunk.girth)
  claim not trunk.shelves[j].is_at(cell, trunk.girth)
  claim not trunk.shelves[j].is_at(
    Cell { ..cell, column: if cell.column + 1 == trunk.girth { 0 } else { cell.column + 1 } },
    trunk.girth,
  )
}

// Every other rule leans on `covers`, so this says it again with remainders: a shelf is one run of
// cells through its root, which carries on across the seam.
pub proof fn a_shelf_is_one_run(trunk: Trunk, shelf: Shelf, column: Column) {
  require trunk.shelves.has(shelf)
  claim shelf.covers(column, trunk.girth) == any offset in -shelf.left..=shelf.right {
    (shelf.root.column + offset).floor_mod(trunk.girth) == column
  }

  spec (rightward, leftward) = (
    distance(shelf.root.column, column, :right, trunk.girth),
    distance(shelf.root.column, column, :left, trunk.girth),
  )
  prove if column < trunk.girth {
    (shelf.root.column + rightward).floor_mod(trunk.girth) == column
      and (shelf.root.column + -leftward).floor_mod(trunk.girth) == column
  }
}

// No shelf rings the trunk: the cell past its right end is bare.
pub proof fn no_shelf_rings_the_trunk(trunk: Trunk, shelf: Shelf) {
  require trunk.shelves.has(shelf)

  spec past = (shelf.root.column + shelf.right + 1).floor_mod(trunk.girth)
  claim not trunk.is_covered(Cell { row: shelf.root.row, column: past })
}
