import ../rules/sketch

test "each clue is short, met or over" {
  clues = Clues.of(sketch.read(["o==.o.", "o.o.o.", "o....."]), [0, 1, 3])
  tally = Tally.of(sketch.read(["o..=o.", "o.o.o.", "o==..."]), clues)
  expect tally.numbers.map(count => count.standing()) == [:short, :met, :met, :over, :met, :met]
  expect tally.totals[0] == Count { now: 3, wanted: 3 } and tally.totals[2] is none
  expect tally.totals[3] == Count { now: 1, wanted: 0 }
}

test "each shaft lands on the first shelf beneath it" {
  shafts = shafts_under(sketch.read(["o=..=", "o....", "=o..."]), 0)
  expect shafts.map(shaft => (shaft.column, shaft.lands_on)) == [(0, 1), (1, 2), (4, none)]
}
