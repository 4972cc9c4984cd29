// All that the flat canvas shows of a game. It's painted again only when this changes.
import ../play/play { Play }
import ../play/tally { Shaft, Tally, shafts_under }
import ../rules/shelf { Cell, Column }
import ../solver/bounds { Clash }
import ./colors { Look, look_of }
import ./motion
import ./shape { Shape, shapes_of }

// The shelf that the player is looking at, and what lies beneath it.
pub data Chosen { shelf: Size, shafts: List<Shaft>, can_stretch: Bool }

// The cells that a hint is about, and the clues that it argues from.
pub data Hinted { cells: List<Cell>, clashes: List<Clash> }

pub data Picture {
  look: Look,
  shapes: List<Shape>,
  marks: List<Cell>,
  tally: Tally,
  chosen: Chosen?,
  hinted: Hinted?,
  roll: F64,

  // The cursor is only drawn for someone who's using the keys.
  cursor: Cell?,
}

pub fn Picture.of(play: Play, shows_cursor: Bool) -> Picture {
  board = play.shown()
  Picture {
    look: look_of(play.tree.wood),
    shapes: shapes_of(board.trunk),
    marks: if play.is_solved() { [] } else { board.marks },
    tally: play.tally(),
    hinted: play.hint.map(hint => Hinted {
      cells: hint.cells(play.board),
      clashes: hint.clashes(),
    }),
    roll: F64(play.roll),
    cursor: if shows_cursor { play.cursor } else { none },
    chosen: play.chosen_shelf().map(shelf => Chosen {
      shelf,
      shafts: shafts_under(board.trunk, shelf),
      can_stretch: not play.is_solved(),
    }),
  }
}

// The picture to show after some seconds more, on the way from this one to `goal`.
pub fn Picture.toward(self, goal: Picture, seconds: F64) -> Picture {
  Picture {
    ..goal,
    shapes: motion.grown(@shapes, goal.shapes, seconds),
    roll: motion.eased(@roll, goal.roll, seconds),
  }
}

pub fn Picture.hints_at_number(self, shelf: Size) -> Bool {
  hinted = @hinted else return false
  hinted.clashes.has(:too_many(shelf)) or hinted.clashes.has(:too_few(shelf))
}

pub fn Picture.hints_at_total(self, column: Column) -> Bool {
  hinted = @hinted else return false
  hinted.clashes.has(:overfull(column)) or hinted.clashes.has(:underfull(column))
}
