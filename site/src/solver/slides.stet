// Where the numbers alone leave a shelf's end free, so that the setter has to show a total.
import ../rules/clues { is_unnoticed_slide, needs_total, slide_changes_one_total }
import ../rules/shelf { Column, column_at }
import ../rules/trunk { Trunk }
import ./bounds { Span, are_exactly, most_sheltered }

// When each span is exact, the most that a shelf could shelter is what it does shelter.
fn exact_spans(trunk: Trunk) -> List<Span> {
  claim are_exactly(result, trunk)

  trunk.shelves.map(shelf => Span.of(shelf, shelf, trunk.girth))
}

// Each shelf's number. This is a much quicker way to the answers of `Trunk.sheltered_count`.
pub fn numbers_of(trunk: Trunk) -> List<Size> {
  claim result.size == trunk.shelves.size
  claim every i, number in result { number == trunk.sheltered_count(trunk.shelves[i]) }

  spans = exact_spans(trunk)
  List.filled_by(spans.size, shelf => most_sheltered(spans, shelf))
}

// The columns that some end could slide into or out of without changing any number.
pub fn sliding_columns(trunk: Trunk) -> List<Column> {
  claim every column in result { needs_total(trunk, column) }

  numbers = numbers_of(trunk)
  var spans = exact_spans(trunk), found = List<Column>()
  for end in trunk.ends() {
    invariant are_exactly(spans, trunk) and every column in found { needs_total(trunk, column) }

    shelf = trunk.shelves[end.shelf]
    for reach in [trunk.reach(end) - 1, trunk.reach(end) + 1] {
      invariant are_exactly(spans, trunk) and every column in found { needs_total(trunk, column) }

      if reach < 0 or reach > trunk.room(end) { continue }
      column = column_at(shelf.root.column, end.side, max(reach, trunk.reach(end)), trunk.girth)
      if found.has(column) { continue }

      slid = shelf.with_reach(end.side, reach)
      before = replace(edit spans[end.shelf], Span.of(slid, slid, trunk.girth))
      spec after = trunk.stretched(end, reach)
      prove are_exactly(spans, after)
      if numbers.size.all_below(i => most_sheltered(spans, i) == numbers[i]) {
        prove is_unnoticed_slide(trunk, end, after)
        proof slide_changes_one_total(trunk, end, after)
        prove after.total(column) != trunk.total(column)
        found.push(column)
      }

      spans[end.shelf] = before
    }
  }

  found
}
