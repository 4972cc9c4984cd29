// A picture of bark whose left and right edges join.
import browser
import random { Rng }
import ./colors { Look }

pub const size = 900.0

pub fn texture(look: Look, seed: Int) -> OffscreenCanvas {
  canvas = OffscreenCanvas(900, 900)
  pen = canvas.get_context("2d") else return canvas
  var rng = random.new(seed)
  pen.fill_style = look.bark
  pen.fill_rect(0, 0, size, size)
  pen.line_cap = :round
  streaks(pen, edit rng, count: 90, length: 260.0, width: 46.0, strength: 0.05)
  streaks(pen, edit rng, count: 260, length: 120.0, width: 3.0, strength: 0.07)
  match look.grain {
    :smooth => dashes(pen, edit rng)
    :rough => streaks(pen, edit rng, count: 240, length: 230.0, width: 9.0, strength: 0.17)
  }

  canvas
}

// Wavering lines down the bark, of which most are dark and the rest are light.
fn streaks(
  pen: OffscreenCanvasRenderingContext2D,
  edit rng: Rng,
  count: Int = 0,
  length: F64 = 0.0,
  width: F64 = 0.0,
  strength: F64 = 0.0,
) {
  for _ in 0..count {
    (x, y) = (rng.float() * size, rng.float() * (size + length) - length)
    sways = List.filled_by(5, _ => (rng.float() - 0.5) * 16.0)
    pen.stroke_style = if rng.chance(0.6) {
      "rgb(8 4 0 / {strength * 1.4})"
    } else {
      "rgb(255 240 215 / {strength * 0.5})"
    }

    pen.line_width = width * (0.4 + rng.float())
    pen.begin_path()
    for shift in [-size, 0.0, size] {
      pen.move_to(x + shift, y)
      for i, sway in sways { pen.line_to(x + shift + sway, y + length * F64(i + 1) / 5.0) }
    }

    pen.stroke()
  }
}

fn dashes(pen: OffscreenCanvasRenderingContext2D, edit rng: Rng) {
  for _ in 0..230 {
    (x, y, length) = (rng.float() * size, rng.float() * size, 5.0 + 46.0 * rng.float().powi(3))
    pen.stroke_style = "rgb(14 9 4 / {0.12 + 0.24 * rng.float()})"
    pen.line_width = 1.2 + 2.2 * rng.float()
    pen.begin_path()
    for shift in [-size, 0.0] {
      pen.move_to(x + shift, y)
      pen.quadratic_curve_to(x + shift + length / 2.0, y + 1.5, x + shift + length, y)
    }

    pen.stroke()
  }
}
