// How each clue stands on the board as it is now.
import ../rules/clues { Clues }
import ../rules/shelf { Column }
import ../rules/trunk { Trunk }

pub type Standing = short | met | over

pub data Count { now: Size, wanted: Size }

pub fn Count.standing(self) -> Standing {
  claim (result == :met) == (@now == @wanted)
  claim (result == :over) == (@now > @wanted)

  if @now < @wanted { :short } else if @now == @wanted { :met } else { :over }
}

// There's a count for each shelf, and one for each column whose total is shown.
pub data Tally { numbers: List<Count>, totals: List<Count?> }

// Whether each clue has its own count from this trunk, and a total that's hidden has none.
pub spec fn Tally.is_true_of(self, trunk: Trunk, clues: Clues) -> Bool {
  @numbers.size == clues.numbers.size == trunk.shelves.size
    and @totals.size == clues.totals.size
    and (every i, count in @numbers {
      count.wanted == clues.numbers[i] and count.now == trunk.sheltered_count(trunk.shelves[i])
    })
    and every column, total in @totals {
      match total {
        some(count) => clues.totals[column] == count.wanted and count.now == trunk.total(column)
        none => clues.totals[column] is none
      }
    }
}

pub fn Tally.of(trunk: Trunk, clues: Clues) -> Tally {
  require clues.buds.is_within(trunk)
  claim result.is_true_of(trunk, clues)

  // Every clue looks met just when the puzzle is solved.
  claim clues.is_solved_by(trunk)
    == ((every count in result.numbers { count.standing() == :met })
      and every total in result.totals {
        if total is some(count) { count.standing() == :met }
      })

  Tally {
    numbers: List.filled_by(clues.numbers.size, i => Count {
      now: trunk.sheltered_count(trunk.shelves[i]),
      wanted: clues.numbers[i],
    }),
    totals: List.filled_by(trunk.girth, column => clues.totals[column].map(wanted => Count {
      now: trunk.total(column),
      wanted,
    })),
  }
}

// The dry air under one cell of a shelf, and the shelf that it ends on, if there is one.
pub data Shaft { column: Column, lands_on: Size? }

pub fn shafts_under(trunk: Trunk, index: Size) -> List<Shaft> {
  // The shelves that light up are just those that its number counts.
  claim every i, lower in trunk.shelves {
    result.any(shaft => shaft.lands_on == i) == trunk.shelters(trunk.shelves[index], lower)
  }

  upper = trunk.shelves[index]
  var shafts = List<Shaft>()
  for column in 0..trunk.girth {
    invariant every i, lower in trunk.shelves {
      shafts.any(shaft => shaft.lands_on == i)
        == any done in 0..column { trunk.shelters_in(upper, lower, done) }
    }

    if not upper.covers(column, trunk.girth) { continue }
    lands_on = trunk.shelves.find_where(lower => trunk.shelters_in(upper, lower, column))
    prove every i, lower in trunk.shelves {
      (lands_on == i) == trunk.shelters_in(upper, lower, column)
    }

    shafts.push(Shaft { column, lands_on })
  }

  shafts
}
