// A picture of bark whose left and right edges join.
import browser
import random { Rng }
import ./colors { Look }

pub const size = 900.0

data Streaks { count: Int, length: F64, width: F64, strength: F64 }

const patches = Streaks { count: 80, length: 380.0, width: 50.0, strength: 0.05 }
const creases = Streaks { count: 260, length: 140.0, width: 3.0, strength: 0.08 }
const furrows = Streaks { count: 260, length: 280.0, width: 11.0, strength: 0.2 }

// If the browser's graphics restart, it gives every canvas back blank. So this one paints itself
// again, for as long as the task that asked for it lasts.
pub fn texture(look: Look, seed: Int) -> OffscreenCanvas {
  canvas = OffscreenCanvas(900, 900)
  paint(canvas, look, seed)
  canvas.on_contextrestored(_ => paint(canvas, look, seed))
  canvas
}

fn paint(canvas: OffscreenCanvas, look: Look, seed: Int) {
  pen = canvas.get_context("2d") else return
  var rng = random.new(seed)
  pen.fill_style = look.bark
  pen.fill_rect(0, 0, size, size)
  pen.line_cap = :round
  for streaks in [patches, creases] { draw_streaks(pen, streaks, edit rng) }
  match look.grain {
    :smooth => draw_dashes(pen, edit rng)
    :rough => draw_streaks(pen, furrows, edit rng)
  }
}

// Most streaks are dark, and the rest are light.
fn draw_streaks(pen: OffscreenCanvasRenderingContext2D, streaks: Streaks, edit rng: Rng) {
  for _ in 0..streaks.count {
    (x, y) = (rng.float() * size, rng.float() * (size + streaks.length) - streaks.length)
    outline = spindle(streaks.length, streaks.width * (0.4 + rng.float()), edit rng)
    (color, weight) = if rng.chance(0.6) { ("8 4 0", 1.4) } else { ("255 240 215", 0.45) }
    pen.fill_style = "rgb({color} / {streaks.strength * weight})"
    for shift in [-size, 0.0, size] {
      pen.begin_path()
      for (across, down) in outline { pen.line_to(x + shift + across, y + down) }
      pen.fill()
    }
  }
}

// A wavering upright shape that tapers to a point at each end.
fn spindle(length: F64, width: F64, edit rng: Rng) -> List<(F64, F64)> {
  var left = List<(F64, F64)>(), right = List<(F64, F64)>(), sway = 0.0
  for step in 0..=10 {
    share = F64(step) / 10.0
    half = width * 2.0 * share * (1.0 - share)
    sway += (rng.float() - 0.5) * 7.0
    left.push((sway - half, length * share))
    right.push((sway + half, length * share))
  }

  left + right.reversed()
}

fn draw_dashes(pen: OffscreenCanvasRenderingContext2D, edit rng: Rng) {
  for _ in 0..230 {
    (x, y, length) = (rng.float() * size, rng.float() * size, 5.0 + 46.0 * rng.float().powi(3))
    pen.stroke_style = "rgb(14 9 4 / {0.12 + 0.24 * rng.float()})"
    pen.line_width = 1.2 + 2.2 * rng.float()
    pen.begin_path()
    for shift in [-size, 0.0] {
      pen.move_to(x + shift, y)
      pen.quadratic_curve_to(x + shift + length / 2.0, y + 1.5, x + shift + length, y)
    }

    pen.stroke()
  }
}
