// How one tab's unsaved work on a tree is put together with what other tabs have saved meanwhile.
import ./progress { Record, SavedBoard }

// All that's kept of one tree.
pub data SavedTree { board: SavedBoard?, record: Record, is_won: Bool }

fn SavedTree.was_forgotten_since(self, base: SavedTree) -> Bool {
  @record.times_forgotten > base.record.times_forgotten
}

// A hint saves a bare board where there was none, and that's no move.
fn SavedTree.has_moved_since(self, base: SavedTree) -> Bool {
  board = @board else return false
  before = base.board else SavedBoard {}
  @was_forgotten_since(base) or (board != before and not (board.is_bare() and before.is_bare()))
}

// Both `ours` and `theirs` grew from `base`, and only `theirs` has been saved.
pub fn merged_tree(base: SavedTree, ours: SavedTree, theirs: SavedTree) -> SavedTree {
  claim result.board == if theirs.has_moved_since(base) { theirs.board } else { ours.board }

  // No win is lost or made up, and a saved one keeps its record.
  claim result.is_won == (ours.is_won or theirs.is_won)
  claim if theirs.is_won {
    result.record == theirs.record
  } else {
    result.record.won_on == ours.record.won_on
  }

  // Otherwise no count is lowered, and both tabs' new hints add up, unless their last was the same.
  spec sum = ours.record.hints + theirs.record.hints - base.record.hints
  spec is_same_hint =
    theirs.record.last_hinted is some(board) and ours.record.last_hinted?.looks_like(board) == true
  claim if not theirs.is_won {
    result.record.hints >= max(ours.record.hints, theirs.record.hints)
  }

  claim if not theirs.is_won and base.record.hints < min(ours.record.hints, theirs.record.hints) {
    result.record.hints == sum - Int(is_same_hint)
  }

  // A tree that either tab has hinted can't be won unaided, unless such a win was already saved.
  claim if result.record.is_free_of_hints() {
    theirs.record.is_free_of_hints() and (theirs.is_won or ours.record.is_free_of_hints())
  }

  has_moved = theirs.has_moved_since(base)
  board = if has_moved { theirs.board } else { ours.board }
  if theirs.is_won { return SavedTree { ..theirs, board } }

  is_theirs_later = theirs.record.hints > base.record.hints or theirs.was_forgotten_since(base)
  last_hinted = if is_theirs_later { theirs.record.last_hinted } else { ours.record.last_hinted }
  record = Record {
    hints: hints_of_both(base.record, ours.record, theirs.record),
    has_unknown_hints: ours.record.has_unknown_hints or theirs.record.has_unknown_hints,
    last_hinted: if ours.is_won { none } else { last_hinted },
    won_on: ours.record.won_on,

    // A forgetting gives way with its board.
    times_forgotten: if has_moved {
      theirs.record.times_forgotten
    } else {
      ours.record.times_forgotten
    },
  }

  SavedTree { board, record, is_won: ours.is_won }
}

fn hints_of_both(base: Record, ours: Record, theirs: Record) -> Size {
  if ours.hints <= base.hints or theirs.hints <= base.hints { return max(ours.hints, theirs.hints) }
  is_repeat = theirs.last_hinted is some(board) and ours.repeats_last_hint(board)
  theirs.hints + (ours.hints - base.hints) - Int(is_repeat)
}
