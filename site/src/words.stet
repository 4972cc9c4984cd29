// How the page speaks of cells, shelves and columns.
import ./play/play { Play }
import ./play/tally { Count, Tally }
import ./rules/clues { Clues }
import ./rules/shelf { Cell, Column }

pub fn letter(column: Column) -> Text { "{Char(u8('A' + column))}" }

pub fn cell_name(cell: Cell) -> Text { "{letter(cell.column)}{cell.row + 1}" }

pub fn shelves(count: Int) -> Text { count.with_noun("shelf", "shelves") }

// This goes after "the", as in "the 2 at B1".
pub fn shelf_name(clues: Clues, shelf: Size) -> Text {
  "{clues.numbers[shelf]} at {cell_name(clues.buds.shelves[shelf].root)}"
}

pub fn about_shelf(play: Play, tally: Tally, index: Size) -> Text {
  trunk = play.shown().trunk
  shelf = trunk.shelves[index]
  (left, right) = (letter(shelf.tip(:left, trunk.girth)), letter(shelf.tip(:right, trunk.girth)))
  span = if shelf.width() == 1 { "" } else { " spans {left} to {right}, and" }
  "The {shelf_name(play.puzzle.clues, index)}{span} shelters {shelves(tally.numbers[index].now)}."
}

pub fn about_column(column: Column, count: Count) -> Text {
  "Column {letter(column)} needs {shelves(count.wanted)}, and has {count.now}."
}

fn about_bark(play: Play, tally: Tally, cell: Cell) -> Text {
  state = if play.shown().marks.has(cell) { "marked as bare" } else { "open bark" }
  column = if tally.totals[cell.column] is some(count) {
    " {about_column(cell.column, count)}"
  } else {
    ""
  }

  "{cell_name(cell)} is {state}.{column}"
}

// What's happening under the pointer, if it's on the bark.
pub fn commentary(play: Play) -> Text? {
  if play.gesture?.is_blocked == true or play.blocked is not none {
    return "There's no more room. Shelves in a row never touch, and none can ring the trunk."
  }

  tally = play.tally()
  if play.chosen_shelf() is some(shelf) { return about_shelf(play, tally, shelf) }
  about_bark(play, tally, try play.cursor)
}
