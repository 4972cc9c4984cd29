// What the player is told, and what it means to have solved it.
import ./shelf { Column }
import ./trunk { Trunk }

pub data Clues {
  buds: Trunk,

  // For each shelf, how many others it shelters.
  numbers: List<Size>,

  // For each column, how many shelves hang in it, if that's shown.
  totals: List<Size?>,
} where numbers.size == buds.shelves.size and totals.size == buds.girth

// The clues that describe a trunk, with totals for just the columns that are `shown`.
pub fn Clues.of(trunk: Trunk, shown: [Column]) -> Clues {
  claim result.is_solved_by(trunk)

  Clues {
    buds: trunk.buds(),
    numbers: trunk.shelves.map(shelf => trunk.sheltered_count(shelf)),
    totals: List.filled_by(trunk.girth, column => if shown.has(column) {
      trunk.total(column)
    } else {
      none
    }),
  }
}

pub fn Clues.is_solved_by(self, trunk: Trunk) -> Bool {
  @buds.is_within(trunk)
    and @numbers.size.all_below(i => trunk.sheltered_count(trunk.shelves[i]) == @numbers[i])
    and @totals.size.all_below(
      column => @totals[column] is none or @totals[column] == trunk.total(column)
    )
}
