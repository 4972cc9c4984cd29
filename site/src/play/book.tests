import json
import time { Date }
import ../forest { puzzle_on }
import ../rules/board { Board }
import ../rules/shelf { Cell }
import ./progress { SavedBoard, merged_progress }
import ./saves

test "a wood's pages hold each of its trees once, in order, and turn from one to the next" {
  wood = Wood.all[each(0..Wood.all.size)]
  leaves = Leaf.all_in(wood)
  numbers = leaves.flat_map(leaf => leaf.entries(Progress()).map(entry => entry.tree.number))
  expect numbers == List.filled_by(if wood == :hazel { 4 } else { 9999 }, i => i + 1)
  for i, leaf in leaves {
    expect leaf.first() == 50 * i + 1
    expect leaf.turned(1) == leaves.get(i + 1) and leaf.turned(-1) == leaves.get(i - 1)
  }
}

type Layout = bare | marked | stretched | won
type Step = lay(Layout) | hint | forget | reload

// What there was of a tree before hints were counted.
type Past = nothing | saved(Layout)

fn board_of(layout: Layout, tree: Tree) -> Board {
  puzzle = puzzle_on(tree)
  var board = Board(if layout == :won { puzzle.answer } else { puzzle.clues.buds })
  if layout == :marked { board.set_mark(Cell { row: 0, column: 0 }, true) }
  if layout == :stretched { board.stretch(board.trunk.ends()[1], 1) }
  board
}

// A plain model of README.md's rules for the book, over all that has happened to a tree.
fn expected_entry(tree: Tree, past: Past, steps: [Step]) -> Entry {
  var layout = if past is :saved(saved) { saved } else { Layout.bare }
  var is_won = layout == :won, hinted = List<Layout>(), forgotten_hints = 0
  for step in steps {
    if step is :lay(next) { layout = next }
    is_won = is_won or layout == :won
    if step == :hint and not is_won and hinted.last() != layout { hinted.push(layout) }
    if step == :forget and not is_won {
      layout = :bare
      forgotten_hints += hinted.size
      hinted.clear()
    }
  }

  hints = forgotten_hints + hinted.size
  state: State = if is_won {
    if past == :nothing and hints == 0 { :unaided } else { :solved }
  } else {
    if layout == :bare and hinted.is_empty() { :new } else { :begun }
  }

  Entry { tree, state, hints: if past == :nothing { hints } else { none } }
}

const trees = [Tree { wood: :hazel, number: 1 }, Tree { wood: :hazel, number: 3 }]

// The first of the trees has this past.
fn progress_with(past: Past) -> Progress {
  :saved(layout) = past else return Progress()
  SavedBoard { reaches, marks } = SavedBoard.of(board_of(layout, trees[0]))
  solved: List<Text> = if layout == :won { ["hazel-1"] } else { [] }
  saves.progress_in(
    saves.text(boards: [saves.board("hazel-1", reaches, marks: marks)], solved: solved)
  )
}

fn take_step(edit progress: Progress, tree: Tree, step: Step) {
  before = progress.board_on(tree, puzzle_on(tree).clues.buds)
  match step {
    :lay(layout) => {
      won_on = if layout == :won { Date.of(2027, 1, 9) } else { none }
      progress.apply_move(tree, before, board_of(layout, tree), won_on)
    }
    :hint => progress.count_hint(tree, before)
    :forget => progress.forget(progress.question_about(tree))
    :reload => progress = saves.progress_in(json.encode(progress))
  }
}

test "the book agrees with a plain history of two trees" (past: Past, steps: List<(Bool, Step)>) {
  var progress = progress_with(past), histories = [List<Step>(), List<Step>()]
  for (is_second, step) in steps {
    take_step(edit progress, trees[Int(is_second)], step)
    histories[Int(is_second)].push(step)
    expected = [
      expected_entry(trees[0], past, histories[0]),
      expected_entry(trees[1], :nothing, histories[1]),
    ]
    expect trees.map(it => entry_for(progress, it)) == expected
    expect progress.solved_in(:hazel) == expected.count(it => it.state is :solved | :unaided)
    expect progress.unaided_in(:hazel) == expected.count(it => it.state == :unaided)
    expect progress.unaided_in(:birch) == 0
  }
}

test "work that's saved late ends as if it had been saved at once, and so does another tree's" (
  past: Past,
  earlier: List<Step>,
  unsaved: List<Step>,
  meanwhile: List<Step>,
) {
  var base = progress_with(past)
  for step in earlier { take_step(edit base, trees[0], step) }
  var ours = copy base, theirs = copy base
  for step in unsaved { take_step(edit ours, trees[0], step) }
  for step in meanwhile { take_step(edit theirs, trees[1], step) }
  both = merged_progress(base, ours, theirs)
  for (tree, own) in [(trees[0], ours), (trees[1], theirs)] {
    expect both.boards.get(tree.id()) == own.boards.get(tree.id())
    expect both.record_for(tree.id()) == own.record_for(tree.id())
    expect entry_for(both, tree) == entry_for(own, tree)
  }
}

// The board and the entry that are left when two tabs have played the same marked tree.
fn after_both(unsaved: [Step], meanwhile: [Step]) -> (Layout?, State, Size?) {
  tree = trees[0]
  var base = Progress()
  take_step(edit base, tree, :lay(:marked))
  var ours = copy base, theirs = copy base
  for step in unsaved { take_step(edit ours, tree, step) }
  for step in meanwhile { take_step(edit theirs, tree, step) }
  both = merged_progress(base, ours, theirs)
  board = both.board_on(tree, puzzle_on(tree).clues.buds)
  entry = entry_for(both, tree)
  (Layout.all.first_where(layout => board_of(layout, tree) == board), entry.state, entry.hints)
}

test "on the same tree, the saved board wins, and the unsaved hints and win still count" {
  expect after_both([:hint, :lay(:bare)], [:lay(:stretched)]) == (:stretched, :begun, 1)
  expect after_both([:lay(:won)], [:lay(:stretched)]) == (:stretched, :unaided, 0)
  expect after_both([:hint, :lay(:won)], [:forget]) == (:bare, :solved, 1)
  expect after_both([:hint, :lay(:stretched)], [:forget]) == (:bare, :new, 1)
  expect after_both([:forget], [:lay(:stretched)]) == (:stretched, :begun, 0)
}

test "a hint in each tab counts twice unless it's the same one, and a saved win's record stands" {
  expect after_both([:hint], [:hint]) == (:marked, :begun, 1)
  expect after_both([:lay(:stretched), :hint], [:hint]) == (:stretched, :begun, 2)
  expect after_both([:lay(:won)], [:hint]) == (:won, :solved, 1)
  expect after_both([:hint], [:lay(:won)]) == (:won, :unaided, 0)
  expect after_both([:lay(:won)], [:hint, :lay(:won)]) == (:won, :solved, 1)
}

test "a number is read only if it's all digits, and its wood has that tree" {
  for typed in [
    "",
    " ",
    "0",
    "10000",
    "2.5",
    "had",
    "-1",
    "+7",
    "7 7",
    "1e3",
    "7,",
    "9".repeat(40),
  ] {
    expect typed_tree(:birch, typed) is none
  }

  expect ["1", " 77 ", "007", "9999"].map(it => typed_tree(:oak, it)?.id() else "")
    == ["oak-1", "oak-77", "oak-7", "oak-9999"]
  expect typed_tree(:hazel, "4") is not none and typed_tree(:hazel, "5") is none
}

test "the begun trees go by their woods' order and then by number, and nonsense isn't listed" {
  ids = [
    "oak-9999", "beech-1", "birch-10", "birch-010", "elm-3", "pine-5", "birch-9", "hazel-4",
    "oak-2",
  ]
  boards = [saves.board("pine-1", [0, 0])] + ids.map(id => saves.board(id, [0, 1]))
  progress = saves.progress_in(saves.text(boards: boards, solved: ["oak-2"]))
  expect begun(progress).map(entry => entry.tree.id())
    == ["hazel-4", "birch-9", "birch-10", "beech-1", "pine-5", "oak-9999"]
}

fn tree_named(id: Str) -> Tree { Tree.parse(id) else panic("{id}") }

test "the nearest listed tree is the tree itself, or else the next, or else the last" {
  entries = ["birch-2", "birch-10", "oak-1"].map(id => entry_for(Progress(), tree_named(id)))
  ids = ["hazel-4", "birch-2", "birch-9", "birch-10", "beech-1", "oak-2"]
  expect ids.map(id => nearest(entries, tree_named(id))?.id() else "")
    == ["birch-2", "birch-2", "birch-10", "birch-10", "oak-1", "oak-1"]
  expect nearest([], tree_named("oak-1")) is none
}
