// Finds a clue that can't be met, when all that's known of each shelf is the columns that it surely
// covers and the columns that it possibly covers.
import ../rules/clues { Clues }
import ../rules/shelf { Column, Girth, Row, Shelf, max_girth }
import ../rules/trunk { Trunk }
import ./columns { Columns, both, either, has, is_empty, under, without }

pub data Span { row: Row, sure: Columns, possible: Columns }

// A shelf would shelter too many or too few, or a column would hold too many or too few.
pub type Clash = too_many(shelf: Size) | too_few(shelf: Size) | overfull(Column) | underfull(Column)

pub spec fn Clash.is_true_of(self, trunk: Trunk, clues: Clues) -> Bool {
  match self {
    :too_many(shelf) => shelf < trunk.shelves.size
      and shelf < clues.numbers.size
      and trunk.sheltered_count(trunk.shelves[shelf]) > clues.numbers[shelf]
    :too_few(shelf) => shelf < trunk.shelves.size
      and shelf < clues.numbers.size
      and trunk.sheltered_count(trunk.shelves[shelf]) < clues.numbers[shelf]
    :overfull(column) => column < clues.totals.size
      and clues.totals[column] is some(total)
      and trunk.total(column) > total
    :underfull(column) => column < clues.totals.size
      and clues.totals[column] is some(total)
      and trunk.total(column) < total
  }
}

pub spec fn allows(span: Span, shelf: Shelf, girth: Girth) -> Bool {
  span.row == shelf.root.row and every column in 0..max_girth {
    if shelf.covers(column, girth) {
      has(span.possible, column)
    } else {
      not has(span.sure, column)
    }
  }
}

// Whether a trunk is one of those that these spans leave open.
pub spec fn all_allow(spans: [Span], trunk: Trunk) -> Bool {
  spans.size == trunk.shelves.size
    and every i in 0..spans.size { allows(spans[i], trunk.shelves[i], trunk.girth) }
}

// Whether these spans leave nothing open, and are this trunk.
pub spec fn are_exactly(spans: [Span], trunk: Trunk) -> Bool {
  all_allow(spans, trunk) and every span in spans { span.sure == span.possible }
}

// The span of a shelf that's known to lie between `least` and `most`.
pub fn Span.of(least: Shelf, most: Shelf, girth: Girth) -> Span {
  claim every shelf: Shelf {
    if least.is_within(shelf) and shelf.is_within(most) { allows(result, shelf, girth) }
  }

  Span { row: least.root.row, sure: under(least, girth), possible: under(most, girth) }
}

// What's surely and possibly covered in the rows between two others.
fn between(spans: [Span], top: Int, bottom: Int) -> (Columns, Columns) {
  claim every column in 0..max_girth {
    has(result.0, column) == spans.any(span => top < span.row < bottom and has(span.sure, column))
  }

  claim every column in 0..max_girth {
    has(result.1, column)
      == spans.any(span => top < span.row < bottom and has(span.possible, column))
  }

  var sure: Columns = 0, possible: Columns = 0
  for span in spans {
    if top < span.row < bottom {
      sure = either(sure, span.sure)
      possible = either(possible, span.possible)
    }
  }

  (sure, possible)
}

// Whether one shelf shelters another, whatever the rest turn out to be.
fn surely_shelters(spans: [Span], upper: Size, lower: Size) -> Bool {
  require upper < spans.size and lower < spans.size
  claim every trunk: Trunk {
    if result and all_allow(spans, trunk) {
      trunk.shelters(trunk.shelves[upper], trunk.shelves[lower])
    }
  }

  shared = both(spans[upper].sure, spans[lower].sure)
  if spans[upper].row >= spans[lower].row or is_empty(shared) { return false }
  (_, in_the_way) = between(spans, spans[upper].row, spans[lower].row)
  not is_empty(without(shared, in_the_way))
}

// The columns in which one shelf might shelter another.
fn possible_shelter(spans: [Span], upper: Size, lower: Size) -> Columns {
  require upper < spans.size and lower < spans.size
  claim every trunk: Trunk {
    every column in 0..max_girth {
      if all_allow(spans, trunk)
          and trunk.shelters_in(trunk.shelves[upper], trunk.shelves[lower], column) {
        has(result, column)
      }
    }
  }

  claim every trunk: Trunk {
    every column in 0..max_girth {
      if are_exactly(spans, trunk) and has(result, column) {
        trunk.shelters_in(trunk.shelves[upper], trunk.shelves[lower], column)
      }
    }
  }

  shared = both(spans[upper].possible, spans[lower].possible)
  if spans[upper].row >= spans[lower].row or is_empty(shared) { return 0 }
  (in_the_way, _) = between(spans, spans[upper].row, spans[lower].row)
  without(shared, in_the_way)
}

// How many of a trunk's first shelves are sheltered by `upper`.
spec fn sheltered_among(trunk: Trunk, first: Int, upper: Int) -> Int {
  require 0 <= first <= trunk.shelves.size and 0 <= upper < trunk.shelves.size

  trunk.shelves[..first].count(lower => trunk.shelters(trunk.shelves[upper], lower))
}

pub fn most_sheltered(spans: [Span], upper: Size) -> Size {
  require upper < spans.size
  claim every trunk: Trunk {
    if all_allow(spans, trunk) { trunk.sheltered_count(trunk.shelves[upper]) <= result }
  }

  claim every trunk: Trunk {
    if are_exactly(spans, trunk) { trunk.sheltered_count(trunk.shelves[upper]) == result }
  }

  var count = 0
  for lower in 0..spans.size {
    invariant every trunk: Trunk {
      if are_exactly(spans, trunk) { sheltered_among(trunk, lower, upper) == count }
    }

    invariant every trunk: Trunk {
      if all_allow(spans, trunk) { sheltered_among(trunk, lower, upper) <= count }
    }

    if not is_empty(possible_shelter(spans, upper, lower)) { count += 1 }
  }

  count
}

// This counts the shelves that are surely sheltered. If `upper` also hangs over something in a
// column where that can't be one of those, it shelters one more, though it isn't known which.
fn fewest_sheltered(spans: [Span], upper: Size) -> Int {
  require upper < spans.size
  claim every trunk: Trunk {
    if all_allow(spans, trunk) { result <= trunk.sheltered_count(trunk.shelves[upper]) }
  }

  (occupied, _) = between(spans, spans[upper].row, 16)
  var count = 0, unexplained = both(spans[upper].sure, occupied)
  for lower in 0..spans.size {
    invariant every column in 0..max_girth {
      if has(unexplained, column) { has(spans[upper].sure, column) and has(occupied, column) }
    }

    invariant every trunk: Trunk {
      if all_allow(spans, trunk) { count <= sheltered_among(trunk, lower, upper) }
    }

    // A shelf that's sheltered in an unexplained column hasn't been counted.
    invariant every trunk: Trunk {
      every column in 0..max_girth {
        every i in 0..lower {
          if all_allow(spans, trunk)
              and has(unexplained, column)
              and trunk.shelters_in(trunk.shelves[upper], trunk.shelves[i], column) {
            count < sheltered_among(trunk, lower, upper)
          }
        }
      }
    }

    if surely_shelters(spans, upper, lower) {
      count += 1
      unexplained = without(unexplained, possible_shelter(spans, upper, lower))
    }
  }

  // Something hangs beneath each unexplained column, so there is such a shelf.
  prove every trunk: Trunk {
    every column in 0..max_girth {
      every lower in 0..spans.size {
        if all_allow(spans, trunk)
            and has(unexplained, column)
            and spans[upper].row < spans[lower].row
            and has(spans[lower].sure, column) {
          count < trunk.sheltered_count(trunk.shelves[upper])
        }
      }
    }
  } by {
    something_is_nearest(trunk, trunk.shelves[upper], trunk.shelves[lower], column)
  }

  if is_empty(unexplained) { count } else { count + 1 }
}

// If anything hangs beneath a shelf in some column, then the shelf shelters something there.
proof fn something_is_nearest(trunk: Trunk, upper: Shelf, lower: Shelf, column: Column) {
  require trunk.shelves.has(lower) and upper.root.row < lower.root.row
  require upper.covers(column, trunk.girth) and lower.covers(column, trunk.girth)
  decreases lower.root.row
  claim any nearest in trunk.shelves { trunk.shelters_in(upper, nearest, column) }

  if trunk.shelves.first_where(
    other => upper.root.row < other.root.row < lower.root.row and other.covers(column, trunk.girth)
  ) is some(nearer) {
    something_is_nearest(trunk, upper, nearer, column)
  }
}

// The fewest and the most shelves that could hang in a column.
fn total_range(spans: [Span], column: Column) -> (Size, Size) {
  claim every trunk: Trunk {
    if all_allow(spans, trunk) { result.0 <= trunk.total(column) <= result.1 }
  }

  var fewest = 0, most = 0
  for i, span in spans {
    invariant every trunk: Trunk {
      if all_allow(spans, trunk) {
        fewest <= trunk.shelves[..i].count(shelf => shelf.covers(column, trunk.girth)) <= most
      }
    }

    fewest += Int(has(span.sure, column))
    most += Int(has(span.possible, column))
  }

  (fewest, most)
}

// Looks at just the clues that could be upset when the shelf `moved` changes in these columns.
pub fn find_clash(spans: [Span], clues: Clues, moved: Size, changed: Columns) -> Clash? {
  claim every trunk: Trunk {
    if all_allow(spans, trunk) and clues.is_solved_by(trunk) { result is none }
  }

  claim every trunk: Trunk {
    if all_allow(spans, trunk) and result is some(clash) { clash.is_true_of(trunk, clues) }
  }

  for column, shown in clues.totals {
    total = shown else continue
    if not has(changed, column) { continue }
    (fewest, most) = total_range(spans, column)
    if fewest > total { return :overfull(column) }
    if most < total { return :underfull(column) }
  }

  for shelf, span in spans {
    is_over_change = span.row < spans[moved].row and not is_empty(both(span.possible, changed))
    if shelf != moved and not is_over_change { continue }
    if fewest_sheltered(spans, shelf) > clues.numbers[shelf] { return :too_many(shelf) }
    if most_sheltered(spans, shelf) < clues.numbers[shelf] { return :too_few(shelf) }
  }

  none
}
