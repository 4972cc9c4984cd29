import ./sketch

const right_end = End { shelf: 0, side: :right }

test "only bare bark can be marked, and only once" {
  var board = Board(sketch.read(["o=...."]))
  for column in [1, 3, 3] { board.set_mark(Cell { row: 0, column }, true) }
  expect board.marks == [Cell { row: 0, column: 3 }]
  board.set_mark(Cell { row: 0, column: 3 }, false)
  expect board.marks.is_empty()
}

test "a shelf wipes out the marks that it grows over, and leaves the rest" {
  var board = Board(sketch.read(["o.....", "......"]))
  for (row, column) in [(0, 2), (0, 3), (1, 2)] { board.set_mark(Cell { row, column }, true) }
  board.stretch(right_end, 2)
  expect board.marks == [Cell { row: 0, column: 3 }, Cell { row: 1, column: 2 }]
}

test "an end could grow as far as a mark or a neighbor allows" {
  var board = Board(sketch.read(["...o..o."]))
  expect board.furthest(right_end) == 1
  expect board.furthest(End { shelf: 1, side: :right }) == 3
  board.set_mark(Cell { row: 0, column: 0 }, true)
  expect board.furthest(End { shelf: 1, side: :right }) == 1
}

test "a board doesn't lead to a trunk that needs a shorter shelf or a marked cell" {
  var board = Board(sketch.read([".o=..."]))
  board.set_mark(Cell { row: 0, column: 5 }, true)
  expect board.leads_to(sketch.read(["=o==.."]))
  expect not board.leads_to(sketch.read(["=o...."]))
  expect not board.leads_to(sketch.read(["=o=..="]))
}
