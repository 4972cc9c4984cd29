// All that the flat canvas shows of a game. It's painted again only when this changes.
import ../play/play { Play }
import ../play/tally { Shaft, Tally, shafts_under }
import ../rules/shelf { Cell }
import ./colors { Look, look_of }
import ./motion
import ./shape { Shape, shapes_of }

// The shelf that the player is looking at, and what lies beneath it.
pub data Chosen { shelf: Size, shafts: List<Shaft> }

pub data Picture {
  look: Look,
  shapes: List<Shape>,
  marks: List<Cell>,
  tally: Tally,
  chosen: Chosen?,
}

pub fn Picture.of(play: Play) -> Picture {
  board = play.shown()
  Picture {
    look: look_of(play.tree.wood),
    shapes: shapes_of(board.trunk),
    marks: if play.is_solved() { [] } else { board.marks },
    tally: play.tally(),
    chosen: play.chosen_shelf()
      .map(shelf => Chosen { shelf, shafts: shafts_under(board.trunk, shelf) }),
  }
}

// The picture to show after some seconds more, on the way from this one to `goal`.
pub fn Picture.toward(self, goal: Picture, seconds: F64) -> Picture {
  Picture { ..goal, shapes: motion.grown(@shapes, goal.shapes, seconds) }
}
