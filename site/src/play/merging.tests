import ../forest { puzzle_on }
import ./book { State, entry_for }
import ./histories { Layout, Past, Step, board_of, progress_with, take_step, trees }
import ./progress { Progress, merged_progress }

test "work that's saved late ends as if it had been saved at once, and so does another tree's" (
  past: Past,
  earlier: List<Step>,
  unsaved: List<Step>,
  meanwhile: List<Step>,
) {
  var base = progress_with(past)
  for step in earlier { take_step(edit base, trees[0], step) }
  var ours = copy base, theirs = copy base
  for step in unsaved { take_step(edit ours, trees[0], step) }
  for step in meanwhile { take_step(edit theirs, trees[1], step) }
  both = merged_progress(base, ours, theirs)
  for (tree, own) in [(trees[0], ours), (trees[1], theirs)] {
    expect both.boards.get(tree.id()) == own.boards.get(tree.id())
    expect both.record_for(tree.id()) == own.record_for(tree.id())
    expect entry_for(both, tree) == entry_for(own, tree)
  }
}

// The board and the entry that are left when two tabs have played the same marked tree.
fn after_both(unsaved: [Step], meanwhile: [Step]) -> (Layout?, State, Size?) {
  tree = trees[0]
  var base = Progress()
  take_step(edit base, tree, :lay(:marked))
  var ours = copy base, theirs = copy base
  for step in unsaved { take_step(edit ours, tree, step) }
  for step in meanwhile { take_step(edit theirs, tree, step) }
  both = merged_progress(base, ours, theirs)
  board = both.board_on(tree, puzzle_on(tree).clues.buds)
  entry = entry_for(both, tree)
  (Layout.all.first_where(layout => board_of(layout, tree) == board), entry.state, entry.hints)
}

test "on the same tree, the saved board wins, and the unsaved hints and win still count" {
  expect after_both([:hint, :lay(:bare)], [:lay(:stretched)]) == (:stretched, :begun, 1)
  expect after_both([:lay(:won)], [:lay(:stretched)]) == (:stretched, :unaided, 0)
  expect after_both([:hint, :lay(:won)], [:forget]) == (:bare, :solved, 1)
  expect after_both([:hint, :lay(:stretched)], [:forget]) == (:bare, :new, 1)
  expect after_both([:forget], [:lay(:stretched)]) == (:stretched, :begun, 0)
}

test "a hint in each tab counts twice unless it's the same one, and a saved win's record stands" {
  expect after_both([:hint], [:hint]) == (:marked, :begun, 1)
  expect after_both([:lay(:stretched), :hint], [:hint]) == (:stretched, :begun, 2)
  expect after_both([:lay(:won)], [:hint]) == (:won, :solved, 1)
  expect after_both([:hint], [:lay(:won)]) == (:won, :unaided, 0)
  expect after_both([:lay(:won)], [:hint, :lay(:won)]) == (:won, :solved, 1)
}
