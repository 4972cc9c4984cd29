// The clues, and the player's marks. A clue's standing shows in its shape or lightness too, and not
// only in its hue.
import browser
import math { tau }
import ../play/tally { Count, Standing }
import ../rules/shelf { Cell }
import ./colors
import ./frame { Frame }
import ./pen { Pen, line, write }

table fill_for(standing: Standing) -> Str {
  :short => colors.cream
  :met   => colors.met
  :over  => colors.too_many
}

// Fills the outline that has just been traced, and writes the clue in it.
fn finish(pen: Pen, count: Count, x: F64, y: F64, unit: F64) {
  standing = count.standing()
  pen.fill_style = fill_for(standing)
  pen.fill()
  pen.stroke_style = colors.ink
  pen.line_width = unit * 0.03
  pen.stroke()
  write(
    pen,
    "{count.wanted}",
    x,
    y,
    unit * 0.34,
    if standing == :short { colors.ink } else { "white" },
  )
}

fn trace_burst(pen: Pen, x: F64, y: F64, radius: F64) {
  for corner in 0..20 {
    (angle, length) = (tau * F64(corner) / 20.0, radius * (if corner % 2 == 0 { 1.3 } else { 1.0 }))
    pen.line_to(x + length * angle.cos(), y + length * angle.sin())
  }

  pen.close_path()
}

pub fn draw_number(pen: Pen, frame: Frame, root: Cell, count: Count) {
  (x, y) = (frame.x(F64(root.column) + 0.5), frame.y(F64(root.row) + 0.45))
  radius = frame.unit() * 0.24
  pen.begin_path()
  if count.standing() == :over {
    trace_burst(pen, x, y, radius)
  } else {
    pen.arc(x, y, radius, 0, tau)
  }

  finish(pen, count, x, y, frame.unit())
}

// A total is a tag that hangs from its column.
pub fn draw_total(pen: Pen, frame: Frame, x: F64, count: Count) {
  (y, half) = (frame.y(F64(frame.rows) + 0.45), frame.unit() * 0.27)
  pen.stroke_style = colors.label
  pen.line_width = 1.5
  line(pen, (x, frame.y(F64(frame.rows))), (x, y))
  pen.begin_path()
  if count.standing() == :over {
    trace_burst(pen, x, y, half)
  } else {
    pen.round_rect(x - half, y - half, 2.0 * half, 2.0 * half, half * 0.4)
  }

  finish(pen, count, x, y, frame.unit())
}

pub fn draw_mark(pen: Pen, frame: Frame, cell: Cell, color: Str) {
  (x, y) = (frame.x(F64(cell.column) + 0.5), frame.y(F64(cell.row) + 0.5))
  arm = frame.unit() * 0.11
  for (style, width) in [("rgb(6 3 0 / 0.6)", 0.11), (color, 0.055)] {
    pen.stroke_style = style
    pen.line_width = frame.unit() * width
    line(pen, (x - arm, y - arm), (x + arm, y + arm))
    line(pen, (x - arm, y + arm), (x + arm, y - arm))
  }
}

pub fn draw_box(pen: Pen, frame: Frame, cell: Cell, color: Str) {
  (x, y) = (frame.x(F64(cell.column)), frame.y(F64(cell.row)))
  pen.begin_path()
  pen.round_rect(
    x + 2.0,
    y + 2.0,
    frame.cell_width() - 4.0,
    frame.cell_height() - 4.0,
    frame.unit() * 0.12,
  )
  stroke_boldly(pen, color)
}

// Circles the clue in a row. The totals are in the row below the last.
pub fn draw_ring(pen: Pen, frame: Frame, x: F64, row: Int) {
  pen.begin_path()
  pen.arc(x, frame.y(F64(row) + 0.45), frame.unit() * 0.36, 0, tau)
  stroke_boldly(pen, colors.hint)
}

// A dark edge keeps a line clear on pale bark and bright fungi.
fn stroke_boldly(pen: Pen, color: Str) {
  for (style, width) in [(colors.ink, 6.0), (color, 3.0)] {
    pen.stroke_style = style
    pen.line_width = width
    pen.stroke()
  }
}
