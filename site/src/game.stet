// The state of the page: which tree is being played, and how far the player has got.
import router
import worker
import ./forest { Tree }
import ./play/play { Play }

pub live tree = Tree.parse(router.query("tree") else "") else forest.first_tree

// This is none while the setter is at work.
pub var current: Play? = none

task set_puzzle {
  restart on @tree

  chosen = @tree
  @current = none

  // If the worker can't be loaded, it's better to hold up the page than to have no puzzle.
  puzzle = await worker.run(() => forest.puzzle_on(chosen)) else forest.puzzle_on(chosen)
  @current = Play(chosen, puzzle)
}

// Every move goes through here.
pub fn make(move: fn(edit Play)) {
  if edit @current is some(play) { move(edit play) }
}
