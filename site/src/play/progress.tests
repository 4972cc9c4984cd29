import ../rules/helpers { Small, Sprout, sketch_of, trunk_from }
import ../rules/sketch

test "a board comes back as it was saved" (sprouts: List<Sprout>, marks: List<(Small, Small)>) {
  var board = Board(trunk_from(sprouts, height: 8, girth: 8))
  for (row, column) in marks { board.set_mark(Cell { row, column }, true) }
  expect SavedBoard.of(board).restored(board.trunk.buds()) == board
}

test "a saved board that breaks the rules is cut down to fit" {
  saved = SavedBoard { reaches: [-4, 99, 5, 0], marks: [(0, 1), (0, 2), (7, 0), (0, -1)] }
  board = saved.restored(sketch.read(["o..o.."]))
  expect sketch_of(board.trunk) == ["o=.o.."] and board.marks == [Cell { row: 0, column: 2 }]
}

test "a saved board that's for another number of shelves is dropped" {
  buds = sketch.read(["o..o.."])
  expect SavedBoard { reaches: [1, 1], marks: [(0, 2)] }.restored(buds) == Board(buds)
}

test "each wood remembers its own last tree" {
  var progress = Progress { recent: ["nonsense"] }
  expect progress.last_tree() == first_tree
  for id in ["oak-3", "birch-2", "oak-5", "birch-9"] {
    progress.visit(Tree.parse(id) else panic("{id}"))
  }

  expect progress.last_tree().id() == "birch-9"
  expect [Wood.oak, Wood.pine].map(wood => progress.last_in(wood).id()) == ["oak-5", "pine-1"]
}

fn marked(columns: [Int]) -> Board {
  var board = Board(sketch.read(["o....."]))
  for column in columns { board.set_mark(Cell { row: 0, column }, true) }
  board
}

test "a board is the same for a hint, in whatever order its marks were made" {
  var progress = Progress(), board = marked([])
  for (columns, hints) in [([2, 3], 1), ([3, 2], 1), ([3, 4], 2), ([2, 3], 3)] {
    progress.apply_move(first_tree, board, marked(columns), none)
    board = marked(columns)
    progress.count_hint(first_tree, board)
    expect progress.record_for(first_tree.id()).hints == hints
  }
}

test "if the page from before records saves over a hint, its tree still can't be won unaided" {
  var progress = Progress()
  progress.count_hint(first_tree, marked([]))
  if each(false, true) { progress.forget(progress.question_about(first_tree)) }
  progress = Progress { ..progress, records: Map() }
  progress.apply_move(first_tree, marked([]), marked([2]), Date.of(2027, 1, 9))
  expect progress.solved == ["hazel-1"] and not progress.is_unaided("hazel-1")
}

test "a yes forgets nothing once the tree has been changed, won or forgotten by another tab" {
  var progress = Progress()
  progress.count_hint(first_tree, marked([]))
  progress.forget(progress.question_about(first_tree))
  progress.count_hint(first_tree, marked([]))
  question = progress.question_about(first_tree)
  expect question.stands_in(progress)
  match each("move", "win", "forget") {
    "move" => progress.apply_move(first_tree, marked([]), marked([2]), none)
    "win" => progress.solved.push(first_tree.id())
    else => {
      progress.forget(question)
      progress.count_hint(first_tree, marked([]))
    }
  }

  before = copy progress
  progress.forget(question)
  expect not question.stands_in(before) and progress == before
}
