// Draws the unrolled bark, on which the puzzle is played.
import browser
import ../rules/clues { Clues }
import ../rules/shelf { Cell }
import ../words
import ./bark
import ./colors { Look }
import ./frame { Frame }
import ./pen { Pen, disc, line, write }
import ./shape { Shape }

pub data Picture { look: Look, clues: Clues, shapes: List<Shape>, marks: List<Cell> }

pub fn draw(pen: Pen, frame: Frame, picture: Picture, texture: OffscreenCanvas) {
  pen.save()
  pen.begin_path()
  pen.round_rect(
    frame.bark_left(),
    frame.y(0.0),
    frame.bark_width(),
    frame.bark_height(),
    frame.unit() * 0.16,
  )
  pen.clip()
  repeated(pen, frame, () => draw_bark(pen, frame, texture))
  repeated(pen, frame, () => draw_fungi(pen, frame, picture))
  draw_seams(pen, frame)
  pen.restore()
  draw_labels(pen, frame, picture)
}

// Draws something once for each turn of the trunk that may be in view.
fn repeated(pen: Pen, frame: Frame, draw_turn: fn()) {
  for turn in -1..=1 {
    pen.save()
    pen.translate(F64(turn * frame.girth) * frame.cell_width(), 0)
    draw_turn()
    pen.restore()
  }
}

fn draw_bark(pen: Pen, frame: Frame, texture: OffscreenCanvas) {
  (left, right) = (frame.x(0.0), frame.x(F64(frame.girth)))
  (top, bottom) = (frame.y(0.0), frame.y(F64(frame.rows)))
  pen.draw_image(
    texture,
    0,
    0,
    bark.size,
    bark.size * 0.7,
    left,
    top,
    right - left + 0.5,
    bottom - top,
  )

  pen.line_width = 1.5
  pen.stroke_style = "rgb(10 6 2 / 0.5)"
  for column in 0..frame.girth {
    line(pen, (frame.x(F64(column)), top), (frame.x(F64(column)), bottom))
  }

  for row in 1..frame.rows {
    line(pen, (left, frame.y(F64(row))), (right, frame.y(F64(row))))
  }
}

fn draw_fungi(pen: Pen, frame: Frame, picture: Picture) {
  for cell in picture.marks { draw_mark(pen, frame, cell, colors.moss) }
  for index, shape in picture.shapes {
    draw_shelf(pen, frame, shape, picture.look)
    draw_number(pen, frame, shape.root, picture.clues.numbers[index])
  }
}

fn draw_mark(pen: Pen, frame: Frame, cell: Cell, color: Str) {
  (x, y) = (frame.x(F64(cell.column) + 0.5), frame.y(F64(cell.row) + 0.5))
  arm = frame.unit() * 0.11
  for (style, width) in [("rgb(6 3 0 / 0.5)", 0.11), (color, 0.055)] {
    pen.stroke_style = style
    pen.line_width = frame.unit() * width
    line(pen, (x - arm, y - arm), (x + arm, y + arm))
    line(pen, (x - arm, y + arm), (x + arm, y - arm))
  }
}

// The rim hangs down, and the side that joins the bark is a low dome.
fn trace_band(pen: Pen, frame: Frame, shape: Shape, band: Int, count: Int, drop: F64 = 0.0) {
  level = F64(shape.root.row) + 0.32 - 0.13 * F64(band) / F64(count) + drop
  outline = shape.outline(band, count)
  pen.begin_path()
  for point in outline {
    pen.line_to(frame.x(point.along), frame.y(level + point.out * 0.6))
  }

  for point in reverse outline {
    pen.line_to(frame.x(point.along), frame.y(level - point.out * 0.22))
  }
}

fn draw_shelf(pen: Pen, frame: Frame, shape: Shape, look: Look) {
  trace_band(pen, frame, shape, 0, 1, drop: 0.08)
  pen.fill_style = "rgb(6 3 0 / 0.45)"
  pen.fill()
  for band, color in look.bands {
    trace_band(pen, frame, shape, band, look.bands.size)
    pen.fill_style = color
    pen.fill()
  }
}

fn draw_number(pen: Pen, frame: Frame, root: Cell, number: Size) {
  (x, y) = (frame.x(F64(root.column) + 0.5), frame.y(F64(root.row) + 0.45))
  disc(pen, x, y, frame.unit() * 0.25, colors.ink)
  disc(pen, x, y, frame.unit() * 0.22, colors.cream)
  write(pen, "{number}", x, y, frame.unit() * 0.33, colors.ink)
}

// Dims the strips that repeat the opposite edge, and stitches them on.
fn draw_seams(pen: Pen, frame: Frame) {
  (left, right) = (frame.x(0.0), frame.x(F64(frame.girth)))
  pen.fill_style = "rgb(14 22 17 / 0.62)"
  pen.fill_rect(0, 0, left, frame.height)
  pen.fill_rect(right, 0, frame.width - right, frame.height)
  pen.stroke_style = "rgb(248 239 220 / 0.6)"
  pen.line_width = 1.5
  pen.set_line_dash([5.0, 7.0])
  for x in [left, right] { line(pen, (x, 0.0), (x, frame.height)) }
}

fn draw_labels(pen: Pen, frame: Frame, picture: Picture) {
  size = (frame.unit() * 0.22).clamp(10.0, 15.0)
  for row in 0..frame.rows {
    write(
      pen,
      "{row + 1}",
      frame.bark_left() / 2.0 - 1.0,
      frame.y(F64(row) + 0.5),
      size,
      colors.label,
    )
  }

  for column, total in picture.clues.totals {
    x = frame.x(F64(column) + 0.5)
    write(pen, words.letter(column), x, frame.y(-0.23), size, colors.label)
    if total is some(number) { draw_total(pen, frame, x, number) }
  }
}

// A total is a tag that hangs from its column.
fn draw_total(pen: Pen, frame: Frame, x: F64, total: Size) {
  (top, side) = (frame.y(F64(frame.rows)), frame.unit() * 0.58)
  y = top + frame.cell_height() * 0.18
  pen.stroke_style = colors.label
  pen.line_width = 1.5
  line(pen, (x, top), (x, y))
  pen.fill_style = colors.cream
  pen.begin_path()
  pen.round_rect(x - side / 2.0, y, side, side, side * 0.2)
  pen.fill()
  write(pen, "{total}", x, y + side / 2.0, frame.unit() * 0.38, colors.ink)
}
