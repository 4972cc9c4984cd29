// Draws the turning trunk, with its fungi and the ground that it stands in.
import browser
import math { pi, tau }
import random
import ../words
import ./bark
import ./brackets
import ./colors { Look }
import ./lens { Lens, tilt }
import ./pen { Pen, disc, write }
import ./shape { Shape }

pub data Scene {
  look: Look,
  shapes: List<Shape> = [],

  // This rises from 0 to 1 when the puzzle is solved.
  glow: F64 = 0.0,
  seconds: F64 = 0.0,
}

pub fn draw(pen: Pen, lens: Lens, scene: Scene, texture: OffscreenCanvas) {
  draw_grass(pen, lens, is_near: false)
  brackets.draw(pen, lens, scene.shapes, scene.look, brackets.far)
  draw_bark(pen, lens, scene, texture)
  if not scene.shapes.is_empty() { draw_letters(pen, lens) }
  brackets.draw(pen, lens, scene.shapes, scene.look, brackets.near)
  draw_grass(pen, lens, is_near: true)
  draw_daylight(pen, lens, scene.glow)
  draw_ground(pen, lens)
  if scene.glow > 0.0 { draw_foxfire(pen, lens, scene) }
}

// Wraps the texture round the trunk, in upright strips that narrow toward its sides.
fn draw_bark(pen: Pen, lens: Lens, scene: Scene, texture: OffscreenCanvas) {
  strips = 72
  step = tau / F64(strips)
  for strip in 0..strips {
    start = (F64(strip) * step - lens.facing * tau + pi).floor_mod(tau) - pi
    (from, to) = (max(start, -pi / 2.0), min(start + step, pi / 2.0))
    if from >= to { continue }
    (left, top) = lens.project(from, -lens.radius() * tilt - 2.0)
    (right, _) = lens.project(to, 0.0)
    slice = bark.size / F64(strips)
    height = lens.ground() + lens.radius() * tilt
    pen.draw_image(
      texture,
      F64(strip) * slice,
      0,
      slice,
      bark.size,
      left,
      top,
      right - left + 0.7,
      height,
    )
  }

  (left, right) = (lens.center() - lens.radius(), lens.center() + lens.radius() + 1.0)
  shade = pen.create_linear_gradient(left, 0, right, 0)
  for (at, darkness) in [(0.0, 0.55), (0.12, 0.16), (0.35, 0.0), (0.75, 0.3), (1.0, 0.72)] {
    shade.add_color_stop(at, "rgb(3 8 8 / {darkness + (1.0 - darkness) * scene.glow * 0.55})")
  }

  tint(pen, shade, left, right, lens.height)
}

// Colors only what has already been drawn, and leaves the rest of the canvas clear.
fn tint(pen: Pen, color: CanvasGradient, left: F64, right: F64, height: F64) {
  pen.global_composite_operation = :source_atop
  pen.fill_style = color
  pen.fill_rect(left, 0, right - left, height)
  pen.global_composite_operation = :source_over
}

// The columns' letters go round above the top row, to tie the trunk to the flat bark.
fn draw_letters(pen: Pen, lens: Lens) {
  for column in 0..lens.girth {
    angle = lens.angle(F64(column) + 0.5)
    if angle.cos() < 0.1 { continue }
    (x, y) = lens.project(angle, lens.level(0.0) - lens.jut() * 0.3)
    pen.save()
    pen.translate(x, y)
    pen.scale(angle.cos(), 1)
    pen.global_alpha = 0.85 * angle.cos()
    for (drop, color) in [(1.0, colors.ink), (0.0, colors.cream)] {
      write(pen, words.letter(column), drop, drop, lens.radius() * 0.15, color)
    }

    pen.restore()
  }
}

// This goes in behind the rest, so that it's left out of their shading.
fn draw_ground(pen: Pen, lens: Lens) {
  reach = lens.radius() * 1.9
  pen.save()
  pen.translate(lens.center(), lens.ground())
  pen.scale(1, tilt * 1.1)
  pen.global_composite_operation = :destination_over
  moss = pen.create_radial_gradient(0, 0, reach * 0.5, 0, 0, reach)
  moss.add_color_stop(0, "rgb(38 66 32)")
  moss.add_color_stop(1, "rgb(38 66 32 / 0)")
  pen.fill_style = moss
  pen.fill_rect(-reach, -reach, 2.0 * reach, 2.0 * reach)
  pen.restore()
}

// The same blades come from the seed at each frame, so they turn with the trunk.
fn draw_grass(pen: Pen, lens: Lens, is_near: Bool = false) {
  var rng = random.new(7)
  for shade in ["#24431f", "#33592a", "#477335", "#5f8c40"] {
    pen.begin_path()
    for _ in 0..70 {
      angle = (rng.float() - lens.facing) * tau
      (x, y) =
        lens.project(angle, lens.ground() + 2.0, out: rng.float().powi(2) * lens.radius() * 0.55)
      (tall, lean) =
        (lens.radius() * (0.14 + 0.3 * rng.float()), rng.float() - 0.5 + angle.sin() * 0.4)
      if (angle.cos() > 0.0) != is_near { continue }
      pen.move_to(x - lens.radius() * 0.022, y)
      pen.quadratic_curve_to(x, y - tall * 0.7, x + lean * tall, y - tall)
      pen.quadratic_curve_to(x + 2.0, y - tall * 0.5, x + lens.radius() * 0.022, y)
    }

    pen.fill_style = shade
    pen.fill()
  }
}

// The light comes from the left, and matters less once the fungi make their own.
fn draw_daylight(pen: Pen, lens: Lens, glow: F64) {
  reach = lens.radius() + lens.jut()
  light = pen.create_linear_gradient(lens.center() - reach, 0, lens.center() + reach, 0)
  light.add_color_stop(0, "rgb(255 236 170 / {0.14 * (1.0 - glow)})")
  light.add_color_stop(0.4, "rgb(6 18 22 / 0)")
  light.add_color_stop(1, "rgb(6 18 22 / {0.5 - 0.35 * glow})")
  tint(pen, light, 0.0, lens.width, lens.height)
}

// A solved trunk's shelves shine, and let fall their spores.
fn draw_foxfire(pen: Pen, lens: Lens, scene: Scene) {
  var rng = random.new(11)
  pen.global_composite_operation = :lighter
  for shape in scene.shapes {
    level = lens.level(F64(shape.root.row) + 0.5)
    for cell in 0..(shape.left + 1.0 + shape.right).round().to_int_clamped(0, 16) {
      along = F64(shape.root.column) - shape.left + F64(cell)
      draw_shine(pen, lens, lens.angle(along + 0.5), level, scene.glow)
      for _ in 0..4 {
        angle = lens.angle(along + rng.float())
        age = (scene.seconds * 0.2 + rng.float()).floor_mod(1.0)
        (x, y) = lens.project(
          angle,
          level + age * lens.jut() * 2.6,
          out: lens.jut() * (0.4 + age * rng.float() * 1.2),
        )
        strength = scene.glow * (age * pi).sin() * (angle.cos() * 2.0 + 0.7).clamp(0.0, 1.0)
        disc(
          pen,
          x + (age * 9.0 + along).sin() * 4.0,
          y,
          lens.radius() * 0.014,
          "rgb(215 255 170 / {strength})",
        )
      }
    }
  }

  pen.global_composite_operation = :source_over
}

fn draw_shine(pen: Pen, lens: Lens, angle: F64, level: F64, glow: F64) {
  strength = glow * 0.1 * (angle.cos() + 0.6).clamp(0.0, 1.0)
  (x, y) = lens.project(angle, level, out: lens.jut() * 0.6)
  reach = lens.jut() * 1.2
  shine = pen.create_radial_gradient(x, y, 0, x, y, reach)
  shine.add_color_stop(0, "rgb(190 255 140 / {strength})")
  shine.add_color_stop(1, "rgb(190 255 140 / 0)")
  pen.fill_style = shine
  pen.fill_rect(x - reach, y - reach, 2.0 * reach, 2.0 * reach)
}
