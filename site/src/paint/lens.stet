// Where a point on the trunk appears, seen from the side and a little above.
import math { tau }

// How much lower a point is drawn for each pixel that it's nearer.
pub const tilt = 0.26

pub data Lens {
  width: F64,
  height: F64,
  girth: Int,
  rows: Int,

  // Which way the trunk faces, in whole turns. At 0 the seam is nearest.
  facing: F64,
}

pub fn Lens.row_height(self) -> F64 { min(@height * 0.66 / F64(@rows), @height * 0.15) }

pub fn Lens.radius(self) -> F64 { min(@width * 0.26, @height * 0.24) }

pub fn Lens.center(self) -> F64 { @width / 2.0 }

// How far the widest shelf juts out from the bark.
pub fn Lens.jut(self) -> F64 { min(@radius() * 0.62, @row_height() * 1.05) }

// The height of a row on the trunk's axis.
pub fn Lens.level(self, row: F64) -> F64 {
  @height * 0.43 + (row - F64(@rows) / 2.0) * @row_height()
}

pub fn Lens.ground(self) -> F64 { min(@height * 0.91, @height - @radius() * 0.5) }

// The angle of a place along the grid, which is 0 when it faces us.
pub fn Lens.angle(self, along: F64) -> F64 { (along / F64(@girth) - @facing) * tau }

// The point at this angle and height that's `out` pixels from the bark.
pub fn Lens.project(self, angle: F64, level: F64, out: F64 = 0.0) -> (F64, F64) {
  reach = @radius() + out
  (@center() + reach * angle.sin(), level + reach * angle.cos() * tilt)
}
