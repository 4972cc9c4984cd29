// A set of columns, as one bit for each. The setter tries thousands of trunks, and this lets it
// look down all of a shelf's columns at once.
import ../rules/shelf { Column, Girth, Shelf, max_girth }

pub type Columns = u16

pub fn has(columns: Columns, column: Column) -> Bool { (columns >> column) & 1 == 1 }

pub fn both(a: Columns, b: Columns) -> Columns {
  claim every column in 0..max_girth { has(result, column) == (has(a, column) and has(b, column)) }

  a & b
}

pub fn either(a: Columns, b: Columns) -> Columns {
  claim every column in 0..max_girth { has(result, column) == (has(a, column) or has(b, column)) }

  a | b
}

pub fn without(a: Columns, b: Columns) -> Columns {
  claim every column in 0..max_girth {
    has(result, column) == (has(a, column) and not has(b, column))
  }

  a & ~b
}

pub fn is_empty(columns: Columns) -> Bool {
  claim result == every column in 0..max_girth { not has(columns, column) }

  columns == 0
}

fn only(chosen: Column) -> Columns {
  claim every column in 0..max_girth { has(result, column) == (column == chosen) }

  u16(1) << chosen
}

pub fn under(shelf: Shelf, girth: Girth) -> Columns {
  claim every column in 0..max_girth { has(result, column) == shelf.covers(column, girth) }

  var found: Columns = 0
  for next in 0..girth {
    invariant every column in 0..max_girth {
      has(found, column) == (column < next and shelf.covers(column, girth))
    }

    if shelf.covers(next, girth) { found = either(found, only(next)) }
  }

  found
}
