// A puzzle in progress: the shelves as they're stretched so far, and the cells that are marked as
// bare bark. The player and the solver both work on one of these.
import ./shelf { Cell, Reach, Shelf, column_at }
import ./trunk { End, Trunk }

pub type Board { pub readonly trunk: Trunk, pub readonly marks: List<Cell> }
  claim every cell in @marks { not @trunk.is_covered(cell) }

pub fn Board.new(take trunk: Trunk) -> Board { Board { trunk, marks: [] } }

// A shelf wipes out any marks that it grows over.
pub fn Board.stretch(edit self, end: End, reach: Int) {
  claim @trunk.has_roots_of(old @trunk)
  claim every grown: Trunk {
    if (old self).leads_to(grown) and max(reach, 0) <= grown.reach(end) { @leads_to(grown) }
  }

  @trunk.stretch(end, reach)
  @marks.retain(cell => not @trunk.is_covered(cell))
}

// This does nothing to a cell that has a shelf in it.
pub fn Board.set_mark(edit self, cell: Cell, is_marked: Bool) {
  claim identical(@trunk, old @trunk)
  claim every other in @marks { other == cell or (old @marks).has(other) }

  if not is_marked {
    @marks.retain(other => other != cell)
  } else if not @trunk.is_covered(cell) {
    @marks.push_unique(cell)
  }
}

// Whether this board could become `grown` without taking anything back.
pub fn Board.leads_to(self, grown: Trunk) -> Bool {
  @trunk.is_within(grown) and @marks.all(cell => not grown.is_covered(cell))
}

// Whether an end could grow to this reach with no mark or neighbor in its way.
pub spec fn Board.can_grow(self, end: End, reach: Reach) -> Bool {
  end.shelf < @trunk.shelves.size
    and reach <= @trunk.room(end)
    and @leads_to(@trunk.stretched(end, reach))
}

// The cell that an end would be in if it had this reach.
pub fn Board.cell_at(self, end: End, reach: Reach) -> Cell {
  root = @trunk.shelves[end.shelf].root
  Cell { ..root, column: column_at(root.column, end.side, reach, @trunk.girth) }
}

// How far an end could grow before it came to a mark or a neighbor.
pub fn Board.furthest(self, end: End) -> Reach {
  claim @trunk.reach(end) <= result < @trunk.girth
  claim every grown: Trunk {
    if @leads_to(grown) { grown.reach(end) <= result }
  }

  claim every reach in @trunk.reach(end)..=result { @can_grow(end, reach) }

  room = @trunk.room(end)
  for reach in @trunk.reach(end)..room {
    invariant every shorter in @trunk.reach(end)..=reach { @can_grow(end, shorter) }

    if @marks.has(@cell_at(end, reach + 1)) { return reach }
  }

  room
}

// A shelf with each end as far out as it could grow.
pub fn Board.widest(self, shelf: Size) -> Shelf {
  claim every grown: Trunk {
    if @leads_to(grown) { grown.shelves[shelf].is_within(result) }
  }

  Shelf {
    root: @trunk.shelves[shelf].root,
    left: @furthest(End { shelf, side: :left }),
    right: @furthest(End { shelf, side: :right }),
  }
}

// Whether no shelf has anywhere left to grow.
pub fn Board.is_settled(self) -> Bool {
  claim every grown: Trunk {
    if result and @leads_to(grown) { grown == @trunk }
  }

  @trunk.shelves.size.all_below(i => @widest(i) == @trunk.shelves[i])
}
