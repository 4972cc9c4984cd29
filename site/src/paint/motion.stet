// Eases what's drawn toward the state of the game.
import ./shape { Shape }

// Closes most of the gap in about `lag` seconds, and then lands exactly, so that drawing can stop.
pub fn eased(from: F64, to: F64, seconds: F64, lag: F64 = 0.07) -> F64 {
  next = to + (from - to) * (-seconds / lag).exp()
  if (next - to).abs() < 0.004 { to } else { next }
}

pub fn grown(shapes: [Shape], goals: [Shape], seconds: F64) -> List<Shape> {
  if shapes.size != goals.size { return goals.list() }
  List.filled_by(goals.size, i => Shape {
    root: goals[i].root,
    left: eased(shapes[i].left, goals[i].left, seconds),
    right: eased(shapes[i].right, goals[i].right, seconds),
  })
}
