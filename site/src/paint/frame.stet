// Where the grid lies on the flat canvas. Lengths are in CSS pixels unless they say otherwise.
import ../play/gesture { Spot }
import ../rules/trunk { Trunk }

// These are in cells. Each side shows a strip of the opposite edge, so that the seam can be seen
// to join. Beyond that are the rows' numbers, the columns' letters and their totals.
const overlap = 0.55
const gutter = 0.4
const header = 0.45
const footer = 0.85

pub data Frame { width: F64, height: F64, girth: Int, rows: Int }

pub fn cells_across(girth: Int) -> F64 { F64(girth) + 2.0 * overlap + gutter }

pub fn cells_down(rows: Int) -> F64 { F64(rows) + header + footer }

pub fn Frame.of(trunk: Trunk, width: F64, height: F64) -> Frame {
  Frame { width, height, girth: trunk.girth, rows: trunk.height }
}

pub fn Frame.cell_width(self) -> F64 { @width / cells_across(@girth) }

pub fn Frame.cell_height(self) -> F64 { @height / cells_down(@rows) }

// The size that round things are measured by.
pub fn Frame.unit(self) -> F64 { min(@cell_width() * 1.3, @cell_height()) }

pub fn Frame.x(self, column: F64) -> F64 { (gutter + overlap + column) * @cell_width() }

pub fn Frame.y(self, row: F64) -> F64 { (header + row) * @cell_height() }

pub fn Frame.bark_left(self) -> F64 { @x(-overlap) }

pub fn Frame.bark_width(self) -> F64 { @width - @bark_left() }

pub fn Frame.bark_height(self) -> F64 { F64(@rows) * @cell_height() }

pub fn Frame.spot_at(self, x: F64, y: F64) -> Spot {
  Spot {
    row: ((y - @y(0.0)) / @cell_height()).floor().to_int_clamped(-99, 99),
    column: ((x - @x(0.0)) / @cell_width()).floor().to_int_clamped(-99, 99),
  }
}
