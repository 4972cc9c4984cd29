import random
import ./helpers { Sprout, grid_of, sketch_of, trunk_from }
import ./sketch

fn counts(rows: [Str]) -> List<Size> {
  trunk = sketch.read(rows)
  trunk.shelves.map(shelf => trunk.sheltered_count(shelf))
}

test "a sheltered shelf counts once, however much of it is covered" {
  expect counts(["=o==..", "......", "==o=.."]) == [1, 0]
}

test "a shelf that's covered on both sides of the seam counts once" {
  expect counts(["==..o=", "o...=="]) == [1, 0]
}

test "a shelf that's covered at both of its ends counts once" {
  expect counts(["=o=.==", "..=o=."]) == [1, 0]
}

test "a shelf shelters another across the seam" {
  expect counts(["=....o", "o=...."]) == [1, 0]
  expect counts([".....o", "o=...."]) == [0, 0]
}

test "a shelf in between hides what it covers, and no more" {
  expect counts(["o==...", ".o=...", "..o..."]) == [1, 1, 0]
  expect counts(["o==...", ".o....", ".=o..."]) == [2, 1, 0]
}

test "the top and the bottom don't join" { expect counts(["o...", "o..."]) == [1, 0] }

fn expect_drips_to_agree(trunk: Trunk) {
  grid = grid_of(trunk)
  for index, shelf in trunk.shelves {
    var wetted = Set<Int>()
    for column in 0..trunk.girth {
      if grid[shelf.root.row][column] != index { continue }
      below = grid[shelf.root.row + 1..].filter_map(row => row[column])
      if below.first() is some(first) { wetted.add(first) }
    }

    expect trunk.sheltered_count(shelf) == wetted.size
  }

  for column in 0..trunk.girth {
    expect trunk.total(column) == grid.count(row => row[column] is not none)
  }
}

test "the counts match drips that fall down a grid" (sprouts: List<Sprout>) {
  expect_drips_to_agree(trunk_from(sprouts))
}

test "the counts match drips on a crowded trunk of any size, with shelves of any width" (
  height: Height,
  girth: Girth,
  seed: u32,
) {
  var trunk = Trunk(height, girth), rng = random.new(seed)
  for _ in 0..2 * height {
    root = Cell { row: rng.below(height), column: rng.below(girth) }
    if not trunk.add(Shelf { root }) { continue }
    for side in Side.all {
      trunk.stretch(End { shelf: trunk.shelves.size - 1, side }, rng.below(1 + rng.below(girth)))
    }
  }

  expect_drips_to_agree(trunk)
}

test "a shelf stops one cell short of its neighbor, across the seam too" {
  var trunk = sketch.read([".o...=o.."])
  trunk.stretch(End { shelf: 0, side: :right }, 9)
  trunk.stretch(End { shelf: 0, side: :left }, 9)
  expect sketch_of(trunk) == ["=o==.=o.="]
}

test "a shelf can't ring the trunk, or shrink past its root" {
  var trunk = sketch.read([".=o..."])
  trunk.stretch(End { shelf: 0, side: :right }, 9)
  expect sketch_of(trunk) == [".=o==="]
  trunk.stretch(End { shelf: 0, side: :left }, -2)
  expect sketch_of(trunk) == ["..o==="]
}

test "a shelf can't be added where it would touch" {
  var trunk = sketch.read(["o=...", "....."])
  expect not trunk.add(Shelf { root: Cell { row: 0, column: 4 } })
  expect not trunk.add(Shelf { root: Cell { row: 0, column: 2 } })
  expect not trunk.add(Shelf { root: Cell { row: 0, column: 0 } })
  expect trunk.add(Shelf { root: Cell { row: 0, column: 3 } })
  expect trunk.add(Shelf { root: Cell { row: 1, column: 2 } })
}

test "turning the trunk changes no number, so the seam is nowhere special" (sprouts: List<Sprout>) {
  trunk = trunk_from(sprouts)
  turn = each(1, 3, 6)
  var turned = Trunk(trunk.height, trunk.girth)
  for shelf in trunk.shelves {
    root = Cell { ..shelf.root, column: (shelf.root.column + turn) % trunk.girth }
    expect turned.add(Shelf { ..shelf, root })
  }

  for i, shelf in trunk.shelves {
    expect turned.sheltered_count(turned.shelves[i]) == trunk.sheltered_count(shelf)
  }
}
