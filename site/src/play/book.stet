// What the field book says of each tree, and which trees are on each of its pages.
import ../forest { Tree, Wood }
import ./progress { Progress }

pub type State = new | begun | solved | unaided

// `hints` is none if the tree was played before hints were counted.
pub data Entry { tree: Tree, state: State, hints: Size? }

// Whether a tree has a stretch, a mark or a fresh hint. That doesn't take its puzzle.
fn has_work(progress: Progress, id: Str) -> Bool {
  if progress.records.get(id) is some(record) and record.has_fresh_hint() { return true }
  board = progress.boards.get(id) else return false
  not board.is_bare()
}

fn known_hints(progress: Progress, id: Str) -> Size? {
  record = progress.record_for(id)
  if record.has_unknown_hints { none } else { record.hints }
}

pub fn entry_for(progress: Progress, tree: Tree) -> Entry {
  spec is_won = progress.solved.has(tree.id())
  spec record = progress.record_for(tree.id())
  claim result.tree == tree
  claim (result.state is :solved | :unaided) == is_won
  claim (result.state == :unaided) == (is_won and result.hints == 0)
  claim (result.state == :unaided) == progress.is_unaided(tree.id())
  claim if not is_won and record.hints > 0 and record.times_forgotten == 0 {
    result.state == :begun
  }

  claim if not is_won and record.has_fresh_hint() { result.state == :begun }

  id = tree.id()
  state: State = if progress.solved.has(id) {
    if progress.is_unaided(id) { :unaided } else { :solved }
  } else if has_work(progress, id) {
    :begun
  } else {
    :new
  }

  Entry { tree, state, hints: known_hints(progress, id) }
}

// Forgetting makes a tree new, with the hints that it had, and leaves the rest of the book alone.
pub proof fn forgetting_is_fair(before: Progress, after: Progress, tree: Tree, other: Tree) {
  require entry_for(before, tree).state == :begun and forgotten(before, tree) == some(after)
  claim entry_for(after, tree) == Entry { ..entry_for(before, tree), state: :new }
  claim other == tree or entry_for(after, other) == entry_for(before, other)
}

// Only the proof above calls this. The prover needs an optional of it, though it is never none.
fn forgotten(progress: Progress, tree: Tree) -> Progress? {
  var after = copy progress
  after.forget(progress.question_about(tree))
  after
}

spec fn place_of(tree: Tree) -> (Int, Int) { (Int(tree.wood), tree.number) }

// Whether these are all of the begun trees that come before a place in the woods.
spec fn is_complete_before(entries: [Entry], progress: Progress, wood: Int, number: Int) -> Bool {
  (every entry in entries { place_of(entry.tree) < (wood, number) }) and every tree: Tree {
    if place_of(tree) < (wood, number) and entry_for(progress, tree).state == :begun {
      entries.any(entry => entry.tree == tree)
    }
  }
}

// Every tree that's begun, in the woods' order and then by number.
pub fn begun(progress: Progress) -> List<Entry> {
  claim every entry in result {
    entry.state == :begun and entry == entry_for(progress, entry.tree)
  }

  claim every later in 1..result.size {
    place_of(result[later - 1].tree) < place_of(result[later].tree)
  }

  claim every tree: Tree {
    if entry_for(progress, tree).state == :begun { result.any(entry => entry.tree == tree) }
  }

  // `entry_for` searches the list of wins, which is too slow to do for every tree.
  won = Set.of(progress.solved)
  var entries = List<Entry>()
  for at, wood in Wood.all {
    invariant is_complete_before(entries, progress, at, 1)

    for number in 1..=wood.tree_count() {
      invariant is_complete_before(entries, progress, at, number)

      tree = Tree { wood, number }
      if has_work(progress, tree.id()) and not won.has(tree.id()) {
        entries.push(Entry { tree, state: :begun, hints: known_hints(progress, tree.id()) })
      }
    }
  }

  entries
}

// The tree itself if it's in the Begun list, or else the next one, or else the one before.
pub fn nearest(entries: [Entry], tree: Tree) -> Tree? {
  next = entries.first_where(
    entry => (Int(entry.tree.wood), entry.tree.number) >= (Int(tree.wood), tree.number)
  )
  next?.tree else entries.last()?.tree
}

// The tree whose number has been typed. Spaces around its digits don't matter.
pub fn typed_tree(wood: Wood, typed: Str) -> Tree? {
  claim if result is some(tree) { tree.wood == wood }

  Tree.find(wood, try typed.trim().parse_digits(10))
}

const page_size = 50

// A page of the book. A wood's first is number 0.
pub data Leaf { wood: Wood, index: Int } where 0 <= index and index * page_size < wood.tree_count()

pub fn Leaf.of(tree: Tree) -> Leaf {
  claim result.wood == tree.wood and result.first() <= tree.number <= result.last()

  Leaf { wood: tree.wood, index: (tree.number - 1) / page_size }
}

pub fn Leaf.all_in(wood: Wood) -> List<Leaf> {
  List.filled_by(wood.tree_count().ceil_div(page_size), index => Leaf { wood, index })
}

pub fn Leaf.first(self) -> Int { @index * page_size + 1 }

pub fn Leaf.last(self) -> Int { min(@first() + page_size - 1, @wood.tree_count()) }

// The page that's this many further on, if the wood has one.
pub fn Leaf.turned(self, pages: Int) -> Leaf? {
  Leaf.of(try Tree.find(@wood, @first() + pages * page_size))
}

pub fn Leaf.entries(self, progress: Progress) -> List<Entry> {
  claim result.size == @last() - @first() + 1
  claim every i, entry in result {
    entry.tree.wood == @wood
      and entry.tree.number == @first() + i
      and entry == entry_for(progress, entry.tree)
  }

  List.filled_by(@last() - @first() + 1, i => entry_for(progress, Tree {
    wood: @wood,
    number: @first() + i,
  }))
}
