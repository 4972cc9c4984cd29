// The fungi in the round, as they jut from the turning trunk.
import browser
import math { pi, tau }
import ./colors { Look }
import ./lens { Lens }
import ./pen { Pen }
import ./shape { Point, Shape }

// A stretch of angles. A shelf is cut to the far half of the trunk, which is drawn before the
// bark, or to the near half, which is drawn after it.
pub data Half { from: F64, to: F64 }

// The far half runs a little way under the near one, so that no crack shows between them.
pub const far = Half { from: pi / 2.0 - 0.06, to: 3.0 * pi / 2.0 + 0.06 }
pub const near = Half { from: -pi / 2.0, to: pi / 2.0 }

// The part of a shelf that's in one half, when `shift` is added to its angles.
data Piece { shape: Shape, half: Half, shift: F64 }

// Lower shelves come first, since the upper ones overhang them.
pub fn draw(pen: Pen, lens: Lens, shapes: [Shape], look: Look, half: Half) {
  for shape in shapes.sorted_by(shape => -shape.root.row) {
    first = lens.angle(F64(shape.root.column) - shape.left)
    last = lens.angle(F64(shape.root.column) + 1.0 + shape.right)
    for turn in -2..=2 {
      shift = F64(turn) * tau
      if first + shift < half.to and last + shift > half.from {
        draw_piece(pen, lens, Piece { shape, half, shift }, look)
      }
    }
  }
}

fn draw_piece(pen: Pen, lens: Lens, piece: Piece, look: Look) {
  level = lens.level(F64(piece.shape.root.row) + 0.5)
  (rim, depth) = (piece.shape.outline(), lens.jut())
  if piece.half == near {
    for length in [0.6, 0.85, 1.1] {
      trace(pen, lens, piece, rim, level, jut: 0.0, rise: -depth * length)
      fill(pen, "rgb(4 3 0 / 0.16)")
    }
  }

  // The underside is the rim again, a little lower and in shadow.
  trace(pen, lens, piece, rim, level + depth * 0.09, jut: depth * 0.98, rise: depth * 0.1)
  fill(pen, look.bands[1])
  fill(pen, "rgb(40 16 0 / 0.5)")

  for band, color in look.bands {
    inward = F64(band) / F64(look.bands.size)
    edge = piece.shape.outline(band, look.bands.size)
    trace(pen, lens, piece, edge, level - depth * 0.2 * inward, jut: depth, rise: depth * 0.2)
    fill(pen, color)
  }
}

// Traces an outline as it juts out, and comes back along the bark, where it's higher by `rise`.
fn trace(
  pen: Pen,
  lens: Lens,
  piece: Piece,
  outline: [Point],
  level: F64,
  jut: F64 = 0.0,
  rise: F64 = 0.0,
) {
  angles = outline.map(
    point => (lens.angle(point.along) + piece.shift).clamp(piece.half.from, piece.half.to)
  )
  pen.begin_path()
  for i, point in outline {
    (x, y) = lens.project(angles[i], level, out: point.out * jut)
    pen.line_to(x, y)
  }

  for i, point in reverse outline {
    (x, y) = lens.project(angles[i], level - point.out * rise)
    pen.line_to(x, y)
  }
}

fn fill(pen: Pen, color: Str) {
  pen.fill_style = color
  pen.fill()
}
