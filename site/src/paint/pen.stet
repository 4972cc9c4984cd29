// Small helpers for any canvas.
import browser
import math { tau }

pub type Pen = CanvasRenderingContext2D

// What a canvas's pixels depend on: its size in CSS pixels, and the screen's pixels in each of
// those.
pub data Extent { width: F64, height: F64, density: F64 }

pub fn extent_of(canvas: HTMLCanvasElement) -> Extent {
  Extent {
    width: F64(canvas.client_width),
    height: F64(canvas.client_height),
    density: window.device_pixel_ratio,
  }
}

// Wipes the canvas, and gives a pen that draws sharply in CSS pixels.
pub fn fresh_pen(canvas: HTMLCanvasElement, extent: Extent) -> Pen? {
  width = (extent.width * extent.density).round().to_int_clamped(0, 8192)
  height = (extent.height * extent.density).round().to_int_clamped(0, 8192)
  if width == 0 or height == 0 { return none }
  if canvas.width != width { canvas.width = width }
  if canvas.height != height { canvas.height = height }

  pen = try canvas.get_context("2d")
  pen.set_transform(F64(width) / extent.width, 0, 0, F64(height) / extent.height, 0, 0)
  pen.clear_rect(0, 0, extent.width, extent.height)
  pen.line_cap = :round
  pen.line_join = :round
  pen
}

pub fn disc(pen: Pen, x: F64, y: F64, radius: F64, color: Str) {
  pen.fill_style = color
  pen.begin_path()
  pen.arc(x, y, radius, 0, tau)
  pen.fill()
}

pub fn line(pen: Pen, from: (F64, F64), to: (F64, F64)) {
  pen.begin_path()
  pen.move_to(from.0, from.1)
  pen.line_to(to.0, to.1)
  pen.stroke()
}

// Writes text that's centered on a point.
pub fn write(pen: Pen, text: Str, x: F64, y: F64, size: F64, color: Str) {
  pen.font = "700 {size}px system-ui, sans-serif"
  pen.text_align = :center
  pen.fill_style = color
  pen.fill_text(text, x, y + size * 0.36)
}

// Calls `step` at every frame from now on, with the seconds since the one before.
pub fn each_frame(step: fn(F64)) {
  var last = await Window.next_frame()
  loop {
    now = await Window.next_frame()

    // A hidden tab gets no frames, so a long gap counts as a short one.
    step(min(now - last, 100.0) / 1000.0)
    last = now
  }
}
