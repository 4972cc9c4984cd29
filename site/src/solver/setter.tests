import ../rules/helpers { sketch_of }

const small = Recipe { height: 4, girth: 6, shelves: 6, totals: 3, depth: 4 }

test "the totals are exactly where an end could otherwise slide" {
  puzzle = set(small, each(1..=12))
  sliding = sliding_columns(puzzle.answer)
  for column, total in puzzle.clues.totals { expect (total is not none) == sliding.has(column) }
}

test "a recipe that can't be met still gives a puzzle" {
  puzzle = set(Recipe { height: 1, girth: 4, shelves: 9, totals: 0, depth: 9 }, 1)
  expect 1 <= puzzle.answer.shelves.size <= 2
}

// People's links and saved games name a puzzle by its seed, so a change here would spoil them.
test "a seed always gives the same puzzle" {
  expect sketch_of(set(small, 1).answer) == [".=o=.o", "...==o", "..=o==", ".=o=.o"]
}
