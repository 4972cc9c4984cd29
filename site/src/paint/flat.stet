// Draws the unrolled bark, on which the puzzle is played.
import browser
import ../words
import ./badges
import ./bark
import ./colors { Look }
import ./frame { Frame }
import ./pen { Pen, line, write }
import ./picture { Chosen, Picture }
import ./shape { Shape }

pub fn draw(pen: Pen, frame: Frame, picture: Picture, texture: OffscreenCanvas) {
  pen.save()
  pen.begin_path()
  pen.round_rect(
    frame.bark_left(),
    frame.y(0.0),
    frame.bark_width(),
    frame.bark_height(),
    frame.unit() * 0.16,
  )
  pen.clip()
  repeated(pen, frame, picture.roll, () => draw_bark(pen, frame, picture.look, texture))
  if picture.chosen is some(chosen) {
    repeated(pen, frame, picture.roll, () => draw_shafts(pen, frame, picture, chosen))
  }

  repeated(pen, frame, picture.roll, () => draw_fungi(pen, frame, picture))
  draw_seams(pen, frame)
  pen.restore()
  draw_labels(pen, frame, picture)
}

// Draws something once for each turn of the trunk that may be in view.
fn repeated(pen: Pen, frame: Frame, roll: F64, draw_turn: fn()) {
  for turn in -1..=2 {
    pen.save()
    pen.translate(
      (F64(turn * frame.girth) - roll.floor_mod(F64(frame.girth))) * frame.cell_width(),
      0,
    )
    draw_turn()
    pen.restore()
  }
}

fn draw_bark(pen: Pen, frame: Frame, look: Look, texture: OffscreenCanvas) {
  (left, right) = (frame.x(0.0), frame.x(F64(frame.girth)))
  (top, bottom) = (frame.y(0.0), frame.y(F64(frame.rows)))
  depth = bark.size * min(F64(frame.rows) / F64(frame.girth), 1.0)
  pen.draw_image(texture, 0, 0, bark.size, depth, left, top, right - left + 0.5, bottom - top)

  // The grain is softened and the columns are striped, so that the eye can follow one down.
  for column in 0..frame.girth {
    pen.global_alpha = 0.4
    pen.fill_style = look.bark
    pen.fill_rect(frame.x(F64(column)), top, frame.cell_width(), bottom - top)
    pen.global_alpha = 1
    pen.fill_style = if column % 2 == 0 { "rgb(255 240 215 / 0.05)" } else { "rgb(10 6 2 / 0.06)" }
    pen.fill_rect(frame.x(F64(column)), top, frame.cell_width(), bottom - top)
  }

  pen.line_width = 1.5
  pen.stroke_style = "rgb(10 6 2 / 0.5)"
  for column in 0..frame.girth {
    line(pen, (frame.x(F64(column)), top), (frame.x(F64(column)), bottom))
  }

  for row in 1..frame.rows {
    line(pen, (left, frame.y(F64(row))), (right, frame.y(F64(row))))
  }
}

fn draw_fungi(pen: Pen, frame: Frame, picture: Picture) {
  for cell in picture.marks { badges.draw_mark(pen, frame, cell, colors.moss) }
  for index, shape in picture.shapes {
    draw_shelf(pen, frame, shape, picture.look)
    if picture.chosen is some(chosen) {
      if chosen.shelf == index and chosen.can_stretch { draw_handles(pen, frame, shape) }
      if chosen.shafts.any(shaft => shaft.lands_on == index) {
        draw_halo(pen, frame, shape, colors.shelter)
      }
    }

    badges.draw_number(pen, frame, shape.root, picture.tally.numbers[index])
    if picture.hints_at_number(index) {
      badges.draw_ring(pen, frame, frame.x(F64(shape.root.column) + 0.5), shape.root.row)
    }
  }

  if picture.hinted is some(hinted) {
    for cell in hinted.cells { badges.draw_box(pen, frame, cell, colors.hint) }
  }

  if picture.cursor is some(cell) { badges.draw_box(pen, frame, cell, "white") }
}

// A shaft that lands on a shelf is bright all the way down, and one that finds none fades out.
fn draw_shafts(pen: Pen, frame: Frame, picture: Picture, chosen: Chosen) {
  top = frame.y(F64(picture.shapes[chosen.shelf].root.row) + 0.5)
  for shaft in chosen.shafts {
    row = if shaft.lands_on is some(lower) { picture.shapes[lower].root.row } else { frame.rows }
    bottom = frame.y(F64(row) + 0.4)
    strength = if shaft.lands_on is none { (0.16, 0.02) } else { (0.25, 0.5) }
    light = pen.create_linear_gradient(0, top, 0, bottom)
    light.add_color_stop(0, "rgb(70 175 255 / {strength.0})")
    light.add_color_stop(1, "rgb(70 175 255 / {strength.1})")
    pen.fill_style = light
    pen.fill_rect(frame.x(F64(shaft.column) + 0.14), top, frame.cell_width() * 0.72, bottom - top)
  }
}

fn draw_halo(pen: Pen, frame: Frame, shape: Shape, color: Str) {
  trace_band(pen, frame, shape, 0, 1)
  pen.stroke_style = color
  pen.line_width = max(frame.unit() * 0.05, 2.0)
  pen.stroke()
}

// Chevrons show that a shelf's ends can be pulled. They lie inside it, since a press outside it
// would mark the bark.
fn draw_handles(pen: Pen, frame: Frame, shape: Shape) {
  (middle, y) = (F64(shape.root.column) + 0.5, frame.y(F64(shape.root.row) + 0.4))
  size = frame.cell_width() * 0.07
  pen.stroke_style = colors.ink
  pen.line_width = max(size * 0.55, 1.5)
  for (along, direction) in [
    (middle - shape.left - 0.39, -1.0),
    (middle + shape.right + 0.39, 1.0),
  ] {
    x = frame.x(along)
    for rise in [-size, size] { line(pen, (x, y), (x - size * direction, y + rise * 1.2)) }
  }
}

// The rim hangs down, and the side that joins the bark is a low dome.
fn trace_band(pen: Pen, frame: Frame, shape: Shape, band: Int, count: Int, drop: F64 = 0.0) {
  level = F64(shape.root.row) + 0.32 - 0.13 * F64(band) / F64(count) + drop
  outline = shape.outline(band, count)
  pen.begin_path()
  for point in outline {
    pen.line_to(frame.x(point.along), frame.y(level + point.out * 0.6))
  }

  for point in reverse outline {
    pen.line_to(frame.x(point.along), frame.y(level - point.out * 0.22))
  }
}

fn draw_shelf(pen: Pen, frame: Frame, shape: Shape, look: Look) {
  trace_band(pen, frame, shape, 0, 1, drop: 0.08)
  pen.fill_style = "rgb(6 3 0 / 0.45)"
  pen.fill()
  for band, color in look.bands {
    trace_band(pen, frame, shape, band, look.bands.size)
    pen.fill_style = color
    pen.fill()
  }
}

// Dims the strips that repeat the opposite edge, and stitches them on.
fn draw_seams(pen: Pen, frame: Frame) {
  (left, right) = (frame.x(0.0), frame.x(F64(frame.girth)))
  pen.fill_style = "rgb(14 22 17 / 0.62)"
  pen.fill_rect(0, 0, left, frame.height)
  pen.fill_rect(right, 0, frame.width - right, frame.height)
  pen.stroke_style = "rgb(248 239 220 / 0.6)"
  pen.line_width = 1.5
  pen.set_line_dash([5.0, 7.0])
  for x in [left, right] { line(pen, (x, 0.0), (x, frame.height)) }
}

fn draw_labels(pen: Pen, frame: Frame, picture: Picture) {
  size = (frame.unit() * 0.22).clamp(10.0, 15.0)
  for row in 0..frame.rows {
    write(
      pen,
      "{row + 1}",
      frame.bark_left() / 2.0 - 1.0,
      frame.y(F64(row) + 0.5),
      size,
      colors.label,
    )
  }

  for column, total in picture.tally.totals {
    x = frame.x((F64(column) + 0.5 - picture.roll).floor_mod(F64(frame.girth)))
    write(pen, words.letter(column), x, frame.y(-0.23), size, colors.label)
    if total is some(count) { badges.draw_total(pen, frame, x, count) }
    if picture.hints_at_total(column) { badges.draw_ring(pen, frame, x, frame.rows) }
  }
}
