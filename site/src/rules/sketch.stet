// Trunks written out as text, a string for each row: `o` is a root, `=` is the rest of its shelf,
// and `.` is bare bark.
import ./shelf { Cell, Reach, Shelf, Side, column_at }
import ./trunk { Trunk }

// Sketches are written in the source, so one that breaks a rule is a bug.
pub fn read(rows: [Str]) -> Trunk {
  var trunk = Trunk(rows.size, rows[0].size)
  for row, line in rows {
    for column, letter in line.bytes {
      if letter != 'o' { continue }
      root = Cell { row, column }
      shelf = Shelf { root, left: run(line, root, :left), right: run(line, root, :right) }
      if not trunk.add(shelf) { panic("the sketch has shelves that touch") }
    }
  }

  trunk
}

fn run(line: Str, root: Cell, side: Side) -> Reach {
  var reach = 0
  while line[column_at(root.column, side, reach + 1, line.size)] == '=' { reach += 1 }
  reach
}
