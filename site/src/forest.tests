import ./rules/helpers { sketch_of }

test "each lesson is a puzzle with the answer that was drawn for it" {
  number = each(1..=4)
  puzzle = puzzle_on(Tree { wood: :hazel, number })
  expect sketch_of(puzzle.answer) == lessons.all[number - 1].answer

  // Only the third lesson is about totals.
  expect puzzle.clues.totals.any(total => total is not none) == (number == 3)
}

test "every wood's puzzles are near their recipe, and leave some totals hidden" {
  set_time_limit(120s)
  wood = each(Wood.birch, Wood.beech, Wood.pine, Wood.oak)
  recipe = recipe_for(wood) else panic("it has no recipe")
  puzzle = puzzle_on(Tree { wood, number: each(1, 2, 9999) })
  expect recipe.shelves - 1 <= puzzle.answer.shelves.size <= recipe.shelves
  expect puzzle.clues.totals.count(total => total is not none) <= recipe.totals + 2
  expect puzzle.depth >= recipe.depth / 2
}

test "a tree is found again by its id" (tree: Tree) { expect Tree.parse(tree.id()) == tree }

test "an id that names no tree is refused" {
  expect Tree.parse(each("", "oak", "oak-", "oak-0", "oak--1", "oak-10000", "hazel-5", "elm-1"))
    is none
}

// People's links and saved boards name a puzzle by its tree, so a change here would spoil them.
test "each wood's first tree is the one that it has always been" {
  set_time_limit(120s)
  top_rows = [Wood.birch, Wood.beech, Wood.pine, Wood.oak].map(
    wood => sketch_of(puzzle_on(Tree { wood, number: 1 }).answer)[..2].join(" ")
  )
  expect top_rows
    == [".=o=.o ...==o", "==.=o.o= =...o===", ".o===.o.o= ..o=.==o==", "=.====o.=o== o.=o=.==o.=="]
}
