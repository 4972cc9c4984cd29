import crc
import ./pins { Pin }
import ./rules/helpers { sketch_of }

test "each lesson is a puzzle with the answer that was drawn for it" {
  number = each(1..=4)
  puzzle = puzzle_on(Tree { wood: :hazel, number })
  expect sketch_of(puzzle.answer) == lessons.all[number - 1].answer

  // Only the third lesson is about totals.
  expect puzzle.clues.totals.any(total => total is not none) == (number == 3)
}

test "every wood's puzzles are near their recipe, and leave some totals hidden" {
  set_time_limit(120s)
  wood = each(Wood.birch, Wood.beech, Wood.pine, Wood.oak)
  recipe = recipe_for(wood) else panic("it has no recipe")
  puzzle = puzzle_on(Tree { wood, number: each(1, 2, 9999) })
  expect recipe.shelves - 1 <= puzzle.answer.shelves.size <= recipe.shelves
  expect puzzle.clues.totals.count(total => total is not none) <= recipe.totals + 2
  expect puzzle.depth >= recipe.depth / 2
}

test "a tree is found again by its id" (tree: Tree) { expect Tree.parse(tree.id()) == tree }

test "an id that names no tree is refused" {
  expect Tree.parse(each("", "oak", "oak-", "oak-0", "oak--1", "oak-10000", "hazel-5", "elm-1"))
    is none
}

test "the lessons, and each wood's first tree, are the puzzles that they have always been" {
  set_time_limit(120s)
  pin = pins.all[each(0..pins.all.size)]
  expect Pin.of(pin.id, puzzle_on(Tree.parse(pin.id) else panic("it isn't a tree"))) == pin
}

// A checksum of all that a pin would hold, for the first `count` trees of a wood and its last.
fn checksum(wood: Wood, count: Int) -> u32 {
  var sum: u32 = 0
  for number in List.filled_by(count, i => i + 1) + [9999] {
    tree = Tree { wood, number }
    pin = Pin.of(tree.id(), puzzle_on(tree))
    sum = crc.crc32(sum, "{pin.answer.join("/")} {pin.numbers} {pin.totals};")
  }

  sum
}

// A small change to the setter may leave most trees alone, so one of each wood isn't enough.
test "many more trees of each wood have the checksums that they have always had" {
  set_time_limit(120s)
  (wood, count, sum) = each(
    (Wood.birch, 100, 69499226),
    (Wood.beech, 20, 581545852),
    (Wood.pine, 8, 912623128),
    (Wood.oak, 4, 80693802),
  )
  expect checksum(wood, count) == sum
}
