// What's kept in the browser between visits. Trees are named by their ids.
import json { Json }
import ../forest { Tree, Wood, first_tree }
import ../rules/board { Board }
import ../rules/shelf { Cell }
import ../rules/trunk { Trunk }

// The reach of each end, and the row and column of each mark.
pub data SavedBoard { reaches: List<Int> = [], marks: List<(Int, Int)> = [] }

pub data Progress {
  boards: Map<Text, SavedBoard> = Map(),

  // A tree stays in here even if it's started over.
  solved: List<Text> = [],

  // The last tree that was opened in each wood, with the most recent at the end.
  recent: List<Text> = [],
}

SavedBoard is Json
Progress is Json

pub fn SavedBoard.of(board: Board) -> SavedBoard {
  SavedBoard {
    reaches: board.trunk.ends().map(end => Int(board.trunk.reach(end))),
    marks: board.marks.map(cell => (Int(cell.row), Int(cell.column))),
  }
}

// Storage may hold anything, so this makes the moves again, and the rules refuse any bad ones.
pub fn SavedBoard.restored(self, buds: Trunk) -> Board {
  claim result.trunk.has_roots_of(buds)

  var board = Board(buds)
  ends = buds.ends()
  if @reaches.size != ends.size { return board }
  for i, end in ends { board.stretch(end, @reaches[i]) }
  for (row, column) in @marks {
    if 0 <= row < buds.height and 0 <= column < buds.girth {
      board.set_mark(Cell { row, column }, true)
    }
  }

  board
}

pub fn Progress.board_on(self, tree: Tree, buds: Trunk) -> Board {
  (@boards.get(tree.id()) else SavedBoard {}).restored(buds)
}

// Saves a move, which turned the board `before` into `after`.
pub fn Progress.record(edit self, tree: Tree, before: Board, after: Board, is_solved: Bool) {
  claim every id in old @solved { @solved.has(id) }
  claim every id, saved in old @boards { id == tree.id() or @boards.get(id) == saved }

  // Any board but the one that the move was made on is another tab's work, which mustn't be lost.
  claim if old @board_on(tree, before.trunk.buds()) == before {
    @boards.get(tree.id()) == SavedBoard.of(after)
  } else {
    identical(self, old self)
  }

  if @board_on(tree, before.trunk.buds()) != before { return }
  @boards[tree.id()] = SavedBoard.of(after)
  if is_solved { @solved.push_unique(tree.id()) }
}

pub fn Progress.visit(edit self, tree: Tree) {
  claim identical(self, Progress { ..old self, recent: @recent })

  @recent.retain(id => Tree.parse(id)?.wood != tree.wood)
  @recent.push(tree.id())
}

pub fn Progress.last_tree(self) -> Tree {
  @recent.filter_map(id => Tree.parse(id)).last() else first_tree
}

pub fn Progress.last_in(self, wood: Wood) -> Tree {
  @recent.filter_map(id => Tree.parse(id)).last_where(tree => tree.wood == wood)
    else Tree { wood, number: 1 }
}

pub fn Progress.solved_in(self, wood: Wood) -> Int {
  @solved.count(id => Tree.parse(id)?.wood == wood)
}
