// Where the numbers alone leave a shelf's end free, so that the setter has to show a total.
import ../rules/shelf { Column, column_at }
import ../rules/trunk { Trunk }
import ./bounds { Span, most_sheltered }

// When each span is exact, the most that a shelf could shelter is what it does shelter.
fn exact_spans(trunk: Trunk) -> List<Span> {
  trunk.shelves.map(shelf => Span.of(shelf, shelf, trunk.girth))
}

// Each shelf's number. This is a much quicker way to the answers of `Trunk.sheltered_count`.
pub fn numbers_of(trunk: Trunk) -> List<Size> {
  spans = exact_spans(trunk)
  List.filled_by(spans.size, shelf => most_sheltered(spans, shelf))
}

// The columns that some end could slide into or out of without changing any number.
pub fn sliding_columns(trunk: Trunk) -> List<Column> {
  numbers = numbers_of(trunk)
  var spans = exact_spans(trunk), found = List<Column>()
  for end in trunk.ends() {
    shelf = trunk.shelves[end.shelf]
    for reach in [trunk.reach(end) - 1, trunk.reach(end) + 1] {
      if reach < 0 or reach > trunk.room(end) { continue }
      column = column_at(shelf.root.column, end.side, max(reach, trunk.reach(end)), trunk.girth)
      if found.has(column) { continue }

      slid = shelf.with_reach(end.side, reach)
      before = replace(edit spans[end.shelf], Span.of(slid, slid, trunk.girth))
      if numbers.size.all_below(i => most_sheltered(spans, i) == numbers[i]) { found.push(column) }
      spans[end.shelf] = before
    }
  }

  found
}
