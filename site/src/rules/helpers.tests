// What the tests of the rules share.
import ./shelf { Cell, Shelf }
import ./trunk { Trunk }

pub type Small = Int where 0 <= it <= 7

// A shelf to try, for generated tests. Those that don't fit are left out.
pub data Sprout { row: Small, column: Small, left: Small, right: Small }

pub fn trunk_from(sprouts: [Sprout], height: Int = 5, girth: Int = 7) -> Trunk {
  var trunk = Trunk(height, girth)
  for sprout in sprouts {
    root = Cell { row: sprout.row % height, column: sprout.column % girth }
    trunk.add(Shelf { root, left: sprout.left % 3, right: sprout.right % 3 })
  }

  trunk
}

// The index of the shelf in each cell. It's worked out with remainders, as the rules' code isn't.
pub fn grid_of(trunk: Trunk) -> List<List<Int?>> {
  var grid = List.filled(trunk.height, List<Int?>.filled(trunk.girth, none))
  for index, shelf in trunk.shelves {
    for offset in -shelf.left..=shelf.right {
      grid[shelf.root.row][(shelf.root.column + offset).floor_mod(trunk.girth)] = index
    }
  }

  grid
}

// The trunk as `sketch.read` takes it.
pub fn sketch_of(trunk: Trunk) -> List<Text> {
  var rows = List<Text>()
  for row, owners in grid_of(trunk) {
    var line = ""
    for column, owner in owners {
      is_root = trunk.shelves.any(shelf => shelf.root == Cell { row, column })
      line.add(if is_root { "o" } else if owner is none { "." } else { "=" })
    }

    rows.push(line)
  }

  rows
}
