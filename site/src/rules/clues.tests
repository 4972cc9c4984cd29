import ./sketch

test "the clues give each shelf's number, and the totals that are shown" {
  clues = Clues.of(sketch.read(["=o=..", "o.o=."]), [2, 4])
  expect clues.numbers == [2, 0, 0]
  expect clues.totals == [none, none, 2, none, 0]
}

test "a solution needs every number and every total that's shown" {
  clues = Clues.of(sketch.read(["=o=..", "o.o=."]), [3])
  expect clues.is_solved_by(sketch.read(["=o=..", "o.o=."]))
  expect clues.is_solved_by(sketch.read(["=o=.=", "o.o=."]))
  expect not clues.is_solved_by(sketch.read([".o=..", "o.o=."]))
  expect not clues.is_solved_by(sketch.read(["=o==.", "o.o=."]))
  expect not clues.is_solved_by(sketch.read(["o==..", "o.o=."]))
}
