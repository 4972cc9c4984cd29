import ./forest { first_tree }
import ./play/gesture { Spot }
import ./play/messes { Scribble, pinned_puzzle, scribbled }
import ./rules/shelf { Side }

test "the keys stretch any end as a drag does, and say the same of it" (
  choice: u8,
  scribbles: List<Scribble>,
  which: u8,
  toward: Side,
) {
  set_time_limit(120s)
  puzzle = pinned_puzzle(choice)
  board = scribbled(puzzle, scribbles)
  if board.trunk == puzzle.answer { return }
  ends = board.trunk.ends()
  end = ends[which % ends.size]
  reach = board.trunk.reach(end)

  // An end that's at its root can only go outward.
  side = if reach == 0 { end.side } else { toward }
  tip = board.cell_at(end, reach)
  from = Spot { row: tip.row, column: tip.column }

  var dragged = Play(first_tree, puzzle, board), keyed = copy dragged
  dragged.press(from)
  dragged.point_at(Spot { ..from, column: from.column + (if side == :right { 1 } else { -1 }) })
  keyed.point_at(from)
  keyed.nudge(side)
  expect keyed.shown() == dragged.shown() and commentary(keyed) == commentary(dragged)
}
