// The outline of a fungus, which the flat bark and the turning trunk both draw.
import ../rules/shelf { Cell, Shelf }
import ../rules/trunk { Trunk }

// A shelf whose ends may be partway between cells, while it grows.
pub data Shape { root: Cell, left: F64, right: F64 }

// A point on an outline: how many columns along, and how far it juts out, from 0 to about 1.
pub data Point { along: F64, out: F64 }

pub fn shapes_of(trunk: Trunk) -> List<Shape> {
  trunk.shelves.map(shelf => Shape {
    root: shelf.root,
    left: F64(shelf.left),
    right: F64(shelf.right),
  })
}

// The edge of one of `count` nested bands, from left to right. Band 0 is the rim. It isn't wrapped,
// so it may run off either side of the grid.
pub fn Shape.outline(self, band: Int = 0, count: Int = 1) -> List<Point> {
  inward = F64(band) / F64(count)
  inset = 0.04 + inward * min(0.4 + 0.1 * (@left + @right), 0.7)
  (from, to) = (F64(@root.column) - @left + inset, F64(@root.column) + 1.0 + @right - inset)
  corner = min((to - from) / 2.0, 0.6)
  steps = 14 + ((to - from) * 9.0).to_int_clamped(0, 200)
  List.filled_by(steps + 1, step => {
    // The points crowd toward the ends, where the curve is tightest.
    share = F64(step) / F64(steps)
    along = from + (to - from) * share * share * (3.0 - 2.0 * share)
    rounding = 1.0 - min(min(along - from, to - along) / corner, 1.0)
    Point {
      along,
      out: (1.0 - inward * 0.92) * (1.0 - rounding * rounding).max_ignoring_nan(0.0).sqrt()
        * @ripple(along),
    }
  })
}

// The lobes are fixed to the bark, so that a shelf uncovers more of them as it grows.
fn Shape.ripple(self, along: F64) -> F64 {
  phase = F64(@root.row * 7 + @root.column * 3)
  0.86 + 0.1 * (along * 3.6 + phase).sin().abs() + 0.04 * (along * 1.7 + phase * 2.0).sin()
}
