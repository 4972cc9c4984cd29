// What the player is told, and what it means to have solved it.
import ./shelf { Column, column_at }
import ./trunk { End, Trunk }

pub data Clues {
  buds: Trunk,

  // For each shelf, how many others it shelters.
  numbers: List<Size>,

  // For each column, how many shelves hang in it, if that's shown.
  totals: List<Size?>,
} where numbers.size == buds.shelves.size and totals.size == buds.girth

// The clues that describe a trunk, with totals for just the columns that are `shown`.
pub fn Clues.of(trunk: Trunk, shown: [Column]) -> Clues {
  claim result.is_solved_by(trunk)

  Clues {
    buds: trunk.buds(),
    numbers: trunk.shelves.map(shelf => trunk.sheltered_count(shelf)),
    totals: List.filled_by(trunk.girth, column => if shown.has(column) {
      trunk.total(column)
    } else {
      none
    }),
  }
}

pub fn Clues.is_solved_by(self, trunk: Trunk) -> Bool {
  @buds.is_within(trunk)
    and @numbers.size.all_below(i => trunk.sheltered_count(trunk.shelves[i]) == @numbers[i])
    and @totals.size.all_below(
      column => @totals[column] is none or @totals[column] == trunk.total(column)
    )
}

// Whether `slid` is `trunk` with this end moved by one cell, and no shelf's number changed.
pub spec fn is_unnoticed_slide(trunk: Trunk, end: End, slid: Trunk) -> Bool {
  trunk.has_roots_of(slid)
    and end.shelf < trunk.shelves.size
    and (slid.reach(end) - trunk.reach(end)).abs() == 1
    and slid.shelves == trunk.shelves.with_item_at(
      end.shelf,
      trunk.shelves[end.shelf].with_reach(end.side, slid.reach(end)),
    )
    and every i in 0..trunk.shelves.size {
      slid.sheltered_count(slid.shelves[i]) == trunk.sheltered_count(trunk.shelves[i])
    }
}

// The brief's rule for totals: an end could slide in this column, and only its total would tell.
pub spec fn needs_total(trunk: Trunk, column: Column) -> Bool {
  any slid: Trunk {
    slid.total(column) != trunk.total(column)
      and any end: End { is_unnoticed_slide(trunk, end, slid) }
  }
}

// A slide changes the total of the column that the end enters or leaves, and no other.
pub proof fn slide_changes_one_total(trunk: Trunk, end: End, slid: Trunk) {
  require is_unnoticed_slide(trunk, end, slid)

  spec outer = max(trunk.reach(end), slid.reach(end))
  spec changed = column_at(trunk.shelves[end.shelf].root.column, end.side, outer, trunk.girth)
  claim every column in 0..trunk.girth {
    (slid.total(column) != trunk.total(column)) == (column == changed)
  }
}
