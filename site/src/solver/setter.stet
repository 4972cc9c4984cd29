// Sets puzzles. It starts from a bare trunk, and makes small changes at random. A change is kept
// only if the result is still a puzzle, so there's always one to return when the tries run out.
import random { Rng }
import ../rules/shelf { Cell, Girth, Shelf, Side, column_at }
import ../rules/trunk { End, Height, Trunk }
import ./puzzle { Puzzle }
import ./slides { numbers_of, sliding_columns }

// The size of the trunk, and the numbers of shelves, totals and rounds of steps to aim for.
pub data Recipe { height: Height, girth: Girth, shelves: Size, totals: Size, depth: Size }

const tries_per_shelf = 120

// What a puzzle's charm gains from a round of steps, and loses for a total too many.
const depth_charm = 2
const extra_total_charm = 5

// The same recipe and seed always give the same puzzle.
pub fn set(recipe: Recipe, seed: Int) -> Puzzle {
  var rng = random.new(seed), charm = 0
  var puzzle =
    Puzzle.of(Trunk(recipe.height, recipe.girth), []) else panic("a bare trunk is always solved")

  for _ in 0..recipe.shelves * tries_per_shelf {
    draft = varied(puzzle.answer, recipe, edit rng)
    if draft == puzzle.answer { continue }
    if appraise(draft, recipe, charm - tolerance(edit rng)) is some((better, its_charm)) {
      puzzle = better
      charm = its_charm
    }
  }

  puzzle
}

// The page runs this as Wasm, which is several times faster, but can only pass plain data.
export fn set_shelves(recipe: Recipe, seed: Int) -> List<Shelf> { set(recipe, seed).answer.shelves }

// How much charm a change may lose. Losing a little now and then gets the search out of dead ends.
fn tolerance(edit rng: Rng) -> Int {
  var loss = 0
  while rng.chance(0.5) { loss += 1 }
  loss
}

// Makes a puzzle of a trunk, if it has the charm that's needed. The costly parts come last, and
// are skipped once the charm is out of reach.
fn appraise(trunk: Trunk, recipe: Recipe, needed: Int) -> (Puzzle, Int)? {
  var charm = charm_of(trunk) + depth_charm * recipe.depth
  if charm < needed { return none }

  shown = sliding_columns(trunk)
  charm -= extra_total_charm * max(0, shown.size - recipe.totals)
  if charm < needed { return none }

  puzzle = try Puzzle.of(trunk, shown)
  charm -= depth_charm * max(0, recipe.depth - puzzle.depth)
  if charm < needed { none } else { (puzzle, charm) }
}

// A trunk is more fun with many shelves of middling width, high numbers, no empty rows, and a
// shelf or two across the seam.
fn charm_of(trunk: Trunk) -> Int {
  rows = Set.of(trunk.shelves.map(shelf => shelf.root.row)).size
  crossings =
    trunk.shelves.count(shelf => shelf.tip(:left, trunk.girth) > shelf.tip(:right, trunk.girth))
  trunk.shelves.sum(shelf => width_charm(shelf.width()))
    + numbers_of(trunk).sum(number_charm)
    + 6 * rows
    + 5 * min(crossings, 2)
}

table width_charm(width: Int) -> Int {
  1     => 8
  2     => 12
  3..=4 => 14
  5     => 13
  6     => 10
  else  => 4
}

table number_charm(number: Size) -> Int {
  0    => 0
  1    => 1
  2    => 4
  3    => 7
  else => 10
}

fn varied(trunk: Trunk, recipe: Recipe, edit rng: Rng) -> Trunk {
  var draft = copy trunk
  if trunk.shelves.is_empty() or (trunk.shelves.size < recipe.shelves and rng.chance(0.4)) {
    sprout(edit draft, edit rng)
    return draft
  }

  index = rng.below(trunk.shelves.size)
  match rng.below(6) {
    0 => {
      draft.remove(index)
      sprout(edit draft, edit rng)
    }
    1 => move_root(edit draft, index, rng.below(trunk.shelves[index].width()))
    else => {
      end = End { shelf: index, side: Side.all[rng.below(2)] }
      draft.stretch(end, trunk.reach(end) + (if rng.chance(0.55) { 1 } else { -1 }))
    }
  }

  draft
}

// Adds a shelf, unless there seems to be no room.
fn sprout(edit trunk: Trunk, edit rng: Rng) {
  for _ in 0..20 {
    root = Cell { row: rng.below(trunk.height), column: rng.below(trunk.girth) }
    if trunk.add(Shelf { root, left: rng.below(3), right: rng.below(3) }) { return }
  }
}

// Marks another of a shelf's cells as its root, the one that's `left` cells from its left end.
fn move_root(edit trunk: Trunk, index: Size, left: Int) {
  shelf = copy trunk.shelves[index]
  column = column_at(shelf.tip(:left, trunk.girth), :right, left, trunk.girth)
  trunk.remove(index)
  moved = Shelf { root: Cell { ..shelf.root, column }, left, right: shelf.width() - 1 - left }
  if not trunk.add(moved) { panic("a shelf doesn't fit in its own cells") }
}
