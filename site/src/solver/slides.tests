import ../rules/helpers { Sprout, trunk_from }
import ../rules/sketch

fn plain_numbers(trunk: Trunk) -> List<Size> {
  trunk.shelves.map(shelf => trunk.sheltered_count(shelf))
}

test "the quick numbers are the plain ones" (sprouts: List<Sprout>) {
  trunk = trunk_from(sprouts)
  expect numbers_of(trunk) == plain_numbers(trunk)
}

test "a column is listed if a slide changes its total and no number" (sprouts: List<Sprout>) {
  trunk = trunk_from(sprouts)
  var expected = Set<Column>()
  for end in trunk.ends() {
    for step in [-1, 1] {
      var slid = copy trunk
      slid.stretch(end, trunk.reach(end) + step)
      if plain_numbers(slid) != plain_numbers(trunk) { continue }
      for column in 0..trunk.girth {
        if slid.total(column) != trunk.total(column) { expected.add(column) }
      }
    }
  }

  expect Set.of(sliding_columns(trunk)) == expected
}

test "an end that's held by a number or a neighbor needs no total" {
  // The top shelf's right end has to stay over the last root, and can't come nearer its left end.
  expect sliding_columns(sketch.read(["o==.", "o.o."])).is_empty()
  expect sliding_columns(sketch.read(["o==..", "o.o.."])).sorted() == [3, 4]
}
