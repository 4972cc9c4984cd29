import ./histories { Layout, Past, Step, progress_with, take_step, trees }
import ./saves

test "a wood's pages hold each of its trees once, in order, and turn from one to the next" {
  wood = Wood.all[each(0..Wood.all.size)]
  leaves = Leaf.all_in(wood)
  numbers = leaves.flat_map(leaf => leaf.entries(Progress()).map(entry => entry.tree.number))
  expect numbers == List.filled_by(if wood == :hazel { 4 } else { 9999 }, i => i + 1)
  for i, leaf in leaves {
    expect leaf.first() == 50 * i + 1
    expect leaf.turned(1) == leaves.get(i + 1) and leaf.turned(-1) == leaves.get(i - 1)
  }
}

// A plain model of README.md's rules for the book, over all that has happened to a tree.
fn expected_entry(tree: Tree, past: Past, steps: [Step]) -> Entry {
  var layout = if past is :saved(saved) { saved } else { Layout.bare }
  var is_won = layout == :won, hinted = List<Layout>(), forgotten_hints = 0
  for step in steps {
    if step is :lay(next) { layout = next }
    is_won = is_won or layout == :won
    if step == :hint and not is_won and hinted.last() != layout { hinted.push(layout) }
    if step == :forget and not is_won {
      layout = :bare
      forgotten_hints += hinted.size
      hinted.clear()
    }
  }

  hints = forgotten_hints + hinted.size
  state: State = if is_won {
    if past == :nothing and hints == 0 { :unaided } else { :solved }
  } else {
    if layout == :bare and hinted.is_empty() { :new } else { :begun }
  }

  Entry { tree, state, hints: if past == :nothing { hints } else { none } }
}

test "the book agrees with a plain history of two trees" (past: Past, steps: List<(Bool, Step)>) {
  var progress = progress_with(past), histories = [List<Step>(), List<Step>()]
  for (is_second, step) in steps {
    take_step(edit progress, trees[Int(is_second)], step)
    histories[Int(is_second)].push(step)
    expected = [
      expected_entry(trees[0], past, histories[0]),
      expected_entry(trees[1], :nothing, histories[1]),
    ]
    expect trees.map(it => entry_for(progress, it)) == expected
    expect progress.solved_in(:hazel) == expected.count(it => it.state is :solved | :unaided)
    expect progress.unaided_in(:hazel) == expected.count(it => it.state == :unaided)
    expect progress.unaided_in(:birch) == 0
  }
}

test "a number is read only if it's all digits, and its wood has that tree" {
  for typed in [
    "",
    " ",
    "0",
    "10000",
    "2.5",
    "had",
    "-1",
    "+7",
    "7 7",
    "1e3",
    "7,",
    "9".repeat(40),
  ] {
    expect typed_tree(:birch, typed) is none
  }

  expect ["1", " 77 ", "007", "9999"].map(it => typed_tree(:oak, it)?.id() else "")
    == ["oak-1", "oak-77", "oak-7", "oak-9999"]
  expect typed_tree(:hazel, "4") is not none and typed_tree(:hazel, "5") is none
}

test "the begun trees go by their woods' order and then by number, and nonsense isn't listed" {
  ids = [
    "oak-9999", "beech-1", "birch-10", "birch-010", "elm-3", "pine-5", "birch-9", "hazel-4",
    "oak-2",
  ]
  boards = [saves.board("pine-1", [0, 0])] + ids.map(id => saves.board(id, [0, 1]))
  progress = saves.progress_in(saves.text(boards: boards, solved: ["oak-2"]))
  expect begun(progress).map(entry => entry.tree.id())
    == ["hazel-4", "birch-9", "birch-10", "beech-1", "pine-5", "oak-9999"]
}

fn tree_named(id: Str) -> Tree { Tree.parse(id) else panic("{id}") }

test "the nearest listed tree is the tree itself, or else the next, or else the last" {
  entries = ["birch-2", "birch-10", "oak-1"].map(id => entry_for(Progress(), tree_named(id)))
  ids = ["hazel-4", "birch-2", "birch-9", "birch-10", "beech-1", "oak-2"]
  expect ids.map(id => nearest(entries, tree_named(id))?.id() else "")
    == ["birch-2", "birch-2", "birch-10", "birch-10", "oak-1", "oak-1"]
  expect nearest([], tree_named("oak-1")) is none
}
