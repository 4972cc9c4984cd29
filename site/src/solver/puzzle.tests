import ../rules/helpers { Sprout, trunk_from }
import ../rules/sketch

// Every way of stretching the shelves from `index` on that meets the clues, by trying them all.
fn solutions(clues: Clues, trunk: Trunk, index: Size = 0) -> List<Trunk> {
  if index == trunk.shelves.size {
    return if clues.is_solved_by(trunk) { [trunk] } else { [] }
  }

  var found = List<Trunk>()
  (left, right) = (End { shelf: index, side: :left }, End { shelf: index, side: :right })
  for left_reach in 0..=trunk.room(left) {
    var grown = copy trunk
    grown.stretch(left, left_reach)
    for right_reach in 0..=grown.room(right) {
      grown.stretch(right, right_reach)
      found.append(solutions(clues, grown, index + 1))
    }
  }

  found
}

test "clues that settle every end make a puzzle" {
  answer = [".o.o==", "..o===", "o.o.==", "...==o"]
  (found, _) = solve(Clues.of(sketch.read(answer), [0, 1, 2, 3, 4, 5])) else panic("unsolved")
  expect found == sketch.read(answer)
}

test "clues that leave an end free to slide make no puzzle" {
  expect solve(Clues.of(sketch.read(["o=...", ".o..."]), [0, 1])) is none
}

test "clues that have no solution make no puzzle" {
  clues = Clues.of(sketch.read(["o.o."]), [])
  expect solve(clues) is not none
  expect solve(Clues { ..clues, numbers: [1, 0] }) is none
}

test "a puzzle's answer is the only one that a full search finds" (sprouts: List<Sprout>) {
  trunk = trunk_from(sprouts.first_items(6), height: 3, girth: 5)
  clues = Clues.of(trunk, [0, 1, 2, 4])
  if solve(clues) is some((found, _)) {
    expect found == trunk
    expect solutions(clues, clues.buds) == [trunk]
  }
}
