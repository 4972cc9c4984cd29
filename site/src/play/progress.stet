// What's kept in the browser between visits. Trees are named by their ids.
import json { Json }
import time { Date }
import ../forest { Tree, Wood, first_tree }
import ../rules/board { Board }
import ../rules/shelf { Cell }
import ../rules/trunk { Trunk }
import ./merging { SavedTree, merged_tree }

// The reach of each end, and the row and column of each mark.
pub data SavedBoard { reaches: List<Int> = [], marks: List<(Int, Int)> = [] }

// How a tree has gone, up to its first win.
pub data Record {
  hints: Size = 0,

  // The tree was played before hints were counted, so it may have had more.
  has_unknown_hints: Bool = false,

  // The board that the last counted hint was asked on. It's dropped at the win, and when the tree
  // is forgotten.
  last_hinted: SavedBoard? = none,

  // The player's own date. A win from before records were kept has none.
  won_on: Date? = none,

  // This is how another tab learns that a tree was forgotten, even if its board was already bare.
  times_forgotten: Size = 0,
}

// A tree as it was when the player was asked whether to forget it.
pub data Question { tree: Tree, board: SavedBoard?, times_forgotten: Size }

// Only this file can change it, so no other code can lose a win or a hint.
pub type Progress {
  pub readonly boards: Map<Text, SavedBoard> = Map(),

  // A tree stays in here even if it's started over.
  pub readonly solved: List<Text> = [],

  // The last tree that was opened in each wood, with the most recent at the end.
  recent: List<Text> = [],
  pub readonly records: Map<Text, Record> = Map(),
}
  // A win is never lost, and its record never changes.
  claim every method {
    every id in old @solved { @solved.has(id) and @record_for(id) == old @record_for(id) }
  }

  // No count is ever lowered, and a tree that has had a hint, or may have, can't live it down.
  claim every method {
    every id: Text {
      @record_for(id).hints >= old @record_for(id).hints
        and @record_for(id).has_unknown_hints == old @record_for(id).has_unknown_hints
    }
  }

SavedBoard is Json
Record is Json
pub Progress is Json

pub fn Progress.new() -> Progress { Progress {} }

pub fn SavedBoard.of(board: Board) -> SavedBoard {
  SavedBoard {
    reaches: board.trunk.ends().map(end => Int(board.trunk.reach(end))),
    marks: board.marks.map(cell => (Int(cell.row), Int(cell.column))),
  }
}

pub fn SavedBoard.is_bare(self) -> Bool { @reaches.all(reach => reach <= 0) and @marks.is_empty() }

// Marks are kept in the order that they were made, which the player can't see.
pub fn SavedBoard.looks_like(self, other: SavedBoard) -> Bool {
  @reaches == other.reaches
    and @marks.all(mark => other.marks.has(mark))
    and other.marks.all(mark => @marks.has(mark))
}

// Storage may hold anything, so this makes the moves again, and the rules refuse any bad ones.
pub fn SavedBoard.restored(self, buds: Trunk) -> Board {
  claim result.trunk.has_roots_of(buds)

  var board = Board(buds)
  ends = buds.ends()
  if @reaches.size != ends.size { return board }
  for i, end in ends { board.stretch(end, @reaches[i]) }
  for (row, column) in @marks {
    if 0 <= row < buds.height and 0 <= column < buds.girth {
      board.set_mark(Cell { row, column }, true)
    }
  }

  board
}

pub fn Progress.board_on(self, tree: Tree, buds: Trunk) -> Board {
  (@boards.get(tree.id()) else SavedBoard {}).restored(buds)
}

// A tree has a record from its first move or hint. So a board or a win that has none is from before
// records were kept.
pub fn Progress.record_for(self, id: Str) -> Record {
  @records.get(id) else Record { has_unknown_hints: @boards.has(id) or @solved.has(id) }
}

pub fn Record.is_free_of_hints(self) -> Bool { @hints == 0 and not @has_unknown_hints }

// Whether a hint has been counted on an unwon tree since it was last forgotten, if it ever was.
pub fn Record.has_fresh_hint(self) -> Bool {
  @hints > 0 and (@times_forgotten == 0 or @last_hinted is not none)
}

// Whether a hint on this board would be the last counted one over again.
pub fn Record.repeats_last_hint(self, board: SavedBoard) -> Bool {
  @hints > 0 and @last_hinted?.looks_like(board) == true
}

pub fn Progress.is_unaided(self, id: Str) -> Bool {
  @solved.has(id) and @record_for(id).is_free_of_hints()
}

// Counts a hint that's about to be shown on this board.
pub fn Progress.count_hint(edit self, tree: Tree, board: Board) {
  spec was = old @record_for(tree.id())
  spec is_shown = old @board_on(tree, board.trunk.buds()) == board
  spec is_repeat = was.hints > 0 and was.last_hinted?.looks_like(SavedBoard.of(board)) == true
  claim if is_shown and not old @solved.has(tree.id()) and not is_repeat {
    @record_for(tree.id())
        == Record { ..was, hints: @record_for(tree.id()).hints, last_hinted: SavedBoard.of(board) }
      and @record_for(tree.id()).hints == was.hints + 1
  } else {
    identical(self, old self)
  }

  // Whether or not it adds one, the tree can no longer be won unaided.
  claim if is_shown and not @solved.has(tree.id()) { not @record_for(tree.id()).is_free_of_hints() }

  // It makes a forgotten tree begun again.
  claim if is_shown and not @solved.has(tree.id()) { @record_for(tree.id()).has_fresh_hint() }
  claim @solved == old @solved
  claim every id, saved in old @boards { @boards.get(id) == saved }
  claim every id: Text { id == tree.id() or @record_for(id) == old @record_for(id) }

  // A hint on an out-of-date board gives way to the other tab's move, and is never seen.
  if @solved.has(tree.id()) or @board_on(tree, board.trunk.buds()) != board { return }
  (record, asked_on) = (@record_for(tree.id()), SavedBoard.of(board))
  if record.repeats_last_hint(asked_on) { return }
  @records[tree.id()] = Record { ..record, hints: record.hints + 1, last_hinted: asked_on }

  // A tab that still has the page from before records drops them when it saves. With a board, the
  // tree is then left with unknown hints, and not with none.
  if not @boards.has(tree.id()) { @boards[tree.id()] = asked_on }
}

// Takes in a move, which turned the board `before` into `after`. If it won, `won_on` is the date.
pub fn Progress.apply_move(edit self, tree: Tree, before: Board, after: Board, won_on: Date?) {
  claim every id, saved in old @boards { id == tree.id() or @boards.get(id) == saved }

  // Any board but the one that the move was made on is another tab's work, which mustn't be lost.
  claim if old @board_on(tree, before.trunk.buds()) == before {
    @boards.get(tree.id()) == SavedBoard.of(after)
  } else {
    identical(self, old self)
  }

  // A move counts no hint, and only a tree's first win is dated.
  spec is_first_win = won_on is not none
    and not old @solved.has(tree.id())
    and old @board_on(tree, before.trunk.buds()) == before
  claim @solved == if is_first_win { old @solved + [tree.id()] } else { old @solved }
  claim every id: Text {
    @record_for(id)
      == if is_first_win and id == tree.id() {
        Record { ..old @record_for(id), last_hinted: none, won_on }
      } else {
        old @record_for(id)
      }
  }

  if @board_on(tree, before.trunk.buds()) != before { return }
  if not @solved.has(tree.id()) {
    var record = @record_for(tree.id())
    if won_on is not none {
      record = Record { ..record, last_hinted: none, won_on }
      @solved.push(tree.id())
    }

    @records[tree.id()] = record
  }

  @boards[tree.id()] = SavedBoard.of(after)
}

pub fn Progress.question_about(self, tree: Tree) -> Question {
  Question {
    tree,
    board: @boards.get(tree.id()),
    times_forgotten: @record_for(tree.id()).times_forgotten,
  }
}

// It no longer stands once another tab has changed the tree's board, won it or forgotten it.
pub fn Question.stands_in(self, progress: Progress) -> Bool {
  progress.question_about(@tree) == self and not progress.solved.has(@tree.id())
}

// Takes away a tree's stretches and marks. Its hints still count, since the player has seen them.
pub fn Progress.forget(edit self, question: Question) {
  spec id = question.tree.id()
  spec was = old @record_for(id)
  claim if old @boards.get(id) == question.board
      and was.times_forgotten == question.times_forgotten
      and not old @solved.has(id) {
    @boards.get(id) == SavedBoard {}
      and @record_for(id)
        == Record { ..was, last_hinted: none, times_forgotten: @record_for(id).times_forgotten }
      and @record_for(id).times_forgotten == was.times_forgotten + 1
  } else {
    identical(self, old self)
  }

  // No other tree is touched.
  claim @solved == old @solved and @recent == old @recent
  claim every other: Text {
    other == id
      or (@boards.get(other) == old @boards.get(other)
        and @records.get(other) == old @records.get(other))
  }

  if not question.stands_in(self) { return }
  record = @record_for(question.tree.id())
  @records[question.tree.id()] = Record {
    ..record,
    last_hinted: none,
    times_forgotten: record.times_forgotten + 1,
  }

  // An empty board stays, for the reason that `count_hint` saves one.
  @boards[question.tree.id()] = SavedBoard {}
}

fn Progress.saved_tree(self, id: Str) -> SavedTree {
  SavedTree { board: @boards.get(id), record: @record_for(id), is_won: @solved.has(id) }
}

// Every move, hint and forgetting leaves its tree with a board, and changes that or its record.
fn Progress.has_played_since(self, base: Progress, id: Str) -> Bool {
  @boards.has(id)
    and (@boards.get(id) != base.boards.get(id) or @records.get(id) != base.records.get(id))
}

// Adds a tab's unsaved work, which turned `base` into `ours`, to what other tabs have saved since.
pub fn merged_progress(base: Progress, ours: Progress, theirs: Progress) -> Progress {
  claim every id: Text {
    result.saved_tree(id) == tree_after_merge(base, ours, theirs, id)
  }

  var both = copy theirs
  if theirs.recent == base.recent { both.recent = ours.recent }
  for id, _ in ours.boards {
    invariant every other: Text {
      both.saved_tree(other)
        == if _rest.has(other) {
          theirs.saved_tree(other)
        } else {
          tree_after_merge(base, ours, theirs, other)
        }
    }

    if not ours.has_played_since(base, id) { continue }
    tree = merged_tree(base.saved_tree(id), ours.saved_tree(id), theirs.saved_tree(id))
    if tree.board is some(board) { both.boards[id] = board }
    both.records[id] = tree.record
    if tree.is_won { both.solved.push_unique(id) }
  }

  both
}

spec fn tree_after_merge(base: Progress, ours: Progress, theirs: Progress, id: Str) -> SavedTree {
  if ours.has_played_since(base, id) {
    merged_tree(base.saved_tree(id), ours.saved_tree(id), theirs.saved_tree(id))
  } else {
    theirs.saved_tree(id)
  }
}

pub fn Progress.visit(edit self, tree: Tree) {
  claim identical(self, Progress { ..old self, recent: @recent })

  @recent.retain(id => Tree.parse(id)?.wood != tree.wood)
  @recent.push(tree.id())
}

pub fn Progress.last_tree(self) -> Tree {
  @recent.filter_map(id => Tree.parse(id)).last() else first_tree
}

pub fn Progress.last_in(self, wood: Wood) -> Tree {
  @recent.filter_map(id => Tree.parse(id)).last_where(tree => tree.wood == wood)
    else Tree { wood, number: 1 }
}

pub fn Progress.solved_in(self, wood: Wood) -> Int {
  @solved.count(id => Tree.parse(id)?.wood == wood)
}

pub fn Progress.unaided_in(self, wood: Wood) -> Int {
  claim result == @solved.count(id => Tree.parse(id)?.wood == wood and @is_unaided(id))
  claim result <= @solved_in(wood)

  @solved.count(id => Tree.parse(id)?.wood == wood and @records.get(id)?.is_free_of_hints() == true)
}
