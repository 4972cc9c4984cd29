// How each clue stands on the board as it is now.
import ../rules/clues { Clues }
import ../rules/shelf { Column }
import ../rules/trunk { Trunk }

pub type Standing = short | met | over

pub data Count { now: Size, wanted: Size }

pub fn Count.standing(self) -> Standing {
  if @now < @wanted { :short } else if @now == @wanted { :met } else { :over }
}

// There's a count for each shelf, and one for each column whose total is shown.
pub data Tally { numbers: List<Count>, totals: List<Count?> }

pub fn Tally.of(trunk: Trunk, clues: Clues) -> Tally {
  require clues.buds.is_within(trunk)

  // Every clue looks met just when the puzzle is solved.
  claim clues.is_solved_by(trunk)
    == ((every count in result.numbers { count.standing() == :met })
      and every total in result.totals {
        if total is some(count) { count.standing() == :met }
      })

  Tally {
    numbers: List.filled_by(clues.numbers.size, i => Count {
      now: trunk.sheltered_count(trunk.shelves[i]),
      wanted: clues.numbers[i],
    }),
    totals: List.filled_by(trunk.girth, column => clues.totals[column].map(wanted => Count {
      now: trunk.total(column),
      wanted,
    })),
  }
}

// The dry air under one cell of a shelf, and the shelf that it ends on, if there is one.
pub data Shaft { column: Column, lands_on: Size? }

pub fn shafts_under(trunk: Trunk, index: Size) -> List<Shaft> {
  upper = trunk.shelves[index]
  var shafts = List<Shaft>()
  for column in 0..trunk.girth {
    if not upper.covers(column, trunk.girth) { continue }
    lands_on = trunk.shelves.find_where(lower => trunk.shelters_in(upper, lower, column))
    shafts.push(Shaft { column, lands_on })
  }

  shafts
}
