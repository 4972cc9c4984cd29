// Says why a hint is so, in terms of what's on the board.
import ./play/hint { Hint }
import ./rules/board { Board }
import ./rules/clues { Clues }
import ./rules/shelf { Column }
import ./solver/bounds { Clash }
import ./solver/steps { Objection }
import ./words { cell_name, letter, shelf_name, shelves }

pub fn explain(hint: Hint, board: Board, clues: Clues) -> Text {
  place = listed(hint.cells(board).sorted_by(cell => cell.row).map(cell_name))
  match hint {
    :too_long(end) => "The {shelf_name(clues, end.shelf)} reaches too far {end.side.name}. Draw it back from {place}."
    :wrong_mark(_) => "{place} is marked as bare, but a shelf belongs there."
    :next(:grow(end, _, clash)) => "The {shelf_name(clues, end.shelf)} has to reach {end.side.name} to {place}. Otherwise {trouble(clash, end.shelf, clues)}."
    :next(:clear(_, objections)) => "{place} is bare. {reasons(objections, clues)}"
    :full(column, cells) =>
      "{fullness(column, clues)}, so {place} {if cells.size == 1 { "is" } else { "are" }} bare."
  }
}

fn listed(names: [Text]) -> Text {
  last = names.size - 1
  if last == 0 { names[0] } else { "{names[..last].join(", ")} and {names[last]}" }
}

fn total_of(clues: Clues, column: Column) -> Size {
  clues.totals[column] else panic("a clash is about a total that isn't shown")
}

fn fullness(column: Column, clues: Clues) -> Text {
  total = total_of(clues, column)
  has = if total == 0 { "has no shelves" } else { "already has its {shelves(total)}" }
  "Column {letter(column)} {has}"
}

fn reasons(objections: [Objection], clues: Clues) -> Text {
  sentences = objections.map(objection => {
    (shelf, side) = (objection.end.shelf, objection.end.side)
    "If the {shelf_name(clues, shelf)} reached {side.name} to there, {trouble(objection.clash, shelf, clues)}."
  })

  sentences.join(" ")
}

// What would go wrong, in a sentence whose subject so far is the shelf `subject`.
fn trouble(clash: Clash, subject: Size, clues: Clues) -> Text {
  match clash {
    :too_many(shelf) => "{mention(shelf, subject, clues)} would shelter too many"
    :too_few(shelf) if clues.numbers[shelf] == 1 =>
      "{mention(shelf, subject, clues)} would shelter nothing"
    :too_few(shelf) =>
      "{mention(shelf, subject, clues)} couldn't shelter {shelves(clues.numbers[shelf])}"
    :overfull(column) => "column {letter(column)} would have too many"
    :underfull(column) if total_of(clues, column) == 1 => "column {letter(column)} would be empty"
    :underfull(column) => "column {letter(column)} couldn't have {shelves(total_of(clues, column))}"
  }
}

fn mention(shelf: Size, subject: Size, clues: Clues) -> Text {
  if shelf == subject { "it" } else { "the {shelf_name(clues, shelf)}" }
}
