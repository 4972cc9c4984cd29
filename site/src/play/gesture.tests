import ../rules/helpers { sketch_of }
import ../rules/sketch

// Presses in the first of these columns of the top row, and moves through the rest.
fn drag(board: Board, columns: [Int]) -> Gesture {
  var gesture = Gesture.begin(board, Spot { row: 0, column: columns[0] }) else panic("off the bark")
  for column in columns[1..] { gesture.move_to(Spot { row: 0, column }) }
  gesture
}

fn after(row: Str, columns: [Int]) -> Text {
  sketch_of(drag(Board(sketch.read([row])), columns).board.trunk)[0]
}

fn marked_columns(board: Board) -> List<Int> { board.marks.map(cell => Int(cell.column)).sorted() }

test "a bud grows toward the pointer" {
  expect after("..o.....", [2, 4]) == "..o==..."
  expect after("..o.....", [2, 1]) == ".=o....."
  expect after("..o.....", [2, 4, 2]) == "..o....."
}

test "a press that doesn't move changes no shelf" { expect after(".=o===..", [4, 4]) == ".=o===.." }

test "an end can be drawn back, and the other stays" {
  expect after(".=o===..", [5, 3]) == ".=o=...."
}

test "a pull through the root grows the other side, and never shortens it" {
  expect after("...o==..", [5, 1]) == ".==o...."
  expect after(".==o==..", [5, 2]) == ".==o...."
}

test "a shelf follows the pointer over the seam, and can be held on either side of it" {
  expect after("......o.", [6, 9]) == "==....o="
  expect after("==....o=", [1, 2]) == "===...o="
  expect after("==....o=", [1, -1]) == "......o="
  expect after("==....o=", [8, 10]) == "===...o="
  expect after("o.......", [0, -2]) == "o.....=="
}

test "a shelf is blocked one cell short of its neighbor" {
  board = Board(sketch.read(["o...o..."]))
  expect not drag(board, [0, 2]).is_blocked
  expect drag(board, [0, 3]).is_blocked
  expect not drag(board, [0, 3, 2]).is_blocked
  expect after("o...o...", [0, 6]) == "o==.o..."
}

test "a stroke marks the bark that it passes, and one that starts on a mark erases" {
  marked = drag(Board(sketch.read(["...o...."])), [1, 5]).board
  expect marked_columns(marked) == [1, 2, 4, 5]
  expect marked_columns(drag(marked, [2, 4]).board) == [1, 5]
}

test "marks come back if the shelf that covered them is drawn back in the same drag" {
  marked = drag(Board(sketch.read(["o......."])), [2, 3]).board
  expect marked_columns(drag(marked, [0, 3]).board) == []
  expect marked_columns(drag(marked, [0, 3, 2]).board) == [3]
}

test "a press above or below the bark begins nothing" {
  expect Gesture.begin(Board(sketch.read(["o..."])), Spot { row: each(-1, 1), column: 0 }) is none
}
