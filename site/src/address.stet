// Which tree is open. The address names it, so that it can be sent to a friend.
import router
import ./calendar
import ./forest { Tree }
import ./play/daily
import ./saving

// "today" only stays in the address for a moment after the page loads, so midnight can't move it.
var loaded_on = calendar.today()
live asks_for_today = router.query("tree") == "today"
live named_tree = Tree.parse(router.query("tree") else "")

pub live tree = if @asks_for_today {
  daily.tree_on(@loaded_on)
} else {
  @named_tree else saving.progress.last_tree()
}

// The tree that was opened in place of one that doesn't exist, until the player carries on.
var stand_in: Tree? = none
pub live is_stand_in = @stand_in == @tree

pub fn open(chosen: Tree) { router.step("?tree={chosen.id()}") }

// The player has used the bark or a tool, and so needn't be told of a bad address any longer.
pub fn carry_on() { @stand_in = none }

// An address that names no tree gives way to that of the tree that was opened for it.
task name_the_tree {
  run while @named_tree is none

  if router.query("tree") is not none and not @asks_for_today { @stand_in = @tree }
  router.replace("?tree={@tree.id()}")
}

// Once the player has left the stand-in, it's an ordinary tree if they come back.
task leave_stand_in {
  restart on @tree

  if not @is_stand_in { @stand_in = none }
}
