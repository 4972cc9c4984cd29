import test_tabs { css, role }
import ./helpers { bark, first_birch, first_lesson, sit_at }

with test_tabs

test "a hint that's only looked at costs the unaided win, even after a reload" {
  lesson = first_lesson()
  lesson.tab.click("Hint")
  lesson.reload()
  expect lesson.badge() == ""
  lesson.drag("B1", 2)
  expect lesson.badge() == "Solved"
}

test "another tab's hint costs the unaided win, even if this tab hadn't heard of it" {
  set_time_limit(120s)
  (one, two) = (first_lesson(), first_lesson())
  before = one.tab.stored(:local, "shelves")
  one.tab.click("Hint")
  after = one.tab.stored(:local, "shelves")
  one.tab.close()
  two.tab.store(:local, "shelves", before)
  two.tab.store(:local, "shelves", after, is_heard: false)
  two.drag("B1", 2)
  expect two.badge() == "Solved"
}

test "a hint that couldn't be saved at the time still costs the unaided win" {
  lesson = first_lesson()
  lesson.tab.set_storage_full(true)
  lesson.tab.click("Hint")
  lesson.tab.set_storage_full(false)
  lesson.drag("B1", 2)
  lesson.tab.reload()
  expect lesson.badge() == "Solved"
}

test "a hint that's asked for on an out-of-date board is neither shown nor counted" {
  set_time_limit(120s)
  birch = first_birch()
  birch.tap("A3")
  marked = birch.tab.stored(:local, "shelves")
  birch.tab.click("Undo")
  birch.tab.store(:local, "shelves", marked, is_heard: false)
  birch.tab.click("Hint")
  expect birch.tab.is_visible("Hint") and birch.tab.is_enabled("Start over")
  birch.solve_first_birch()
  expect birch.badge() == "Unaided"
}

test "How to play explains how hints are counted" {
  tab = first_lesson().tab
  tab.click("How to play")
  expect tab.has_text(role(:dialog), "each hint that you're shown counts one")
  expect tab.has_text(
    role(:dialog),
    "The tree is Unaided if you had no hint, and otherwise Solved.",
  )
}

const no_such_tree = "There's no such tree, so here's your last one."

test "a bad address opens the last tree and says so, and one that names none says nothing" {
  set_time_limit(120s)
  birch = sit_at("birch-2")
  for query in ["?tree=oak-10000", "?tree=elm-3", "?tree=", "", "?from=oak-3", "?tree=birch-2"] {
    birch.tab.visit("/{query}")
    birch.wait_for_puzzle()
    expect birch.tab.texts(css("h2")) == ["Birch no. 2"] and birch.tab.address() == "/?tree=birch-2"
    expect (birch.message() == no_such_tree)
      == ["?tree=oak-10000", "?tree=elm-3", "?tree="].has(query)
  }

  birch.go_to("today")
  expect birch.message().starts_with("Drag a shelf")
}

test "a bad address is spoken of until the player uses the bark or a tool, or changes tree" {
  set_time_limit(180s)
  birch = first_birch()
  tab = birch.tab
  birch.go_to("elm-3")
  birch.point_at("B2")
  for button in ["Field book", "Birch no. 1, new", "How to play", "Close"] { tab.click(button) }
  for key in ["escape", "ctrl+z"] { tab.press(key) }
  expect birch.message() == no_such_tree
  match each("tap", "arrow", "key", "tool", "tree") {
    "tap" => birch.tap("C1")
    "arrow" => tab.press_in(bark, "right")
    "key" => tab.press("h")
    "tool" => tab.click("Roll left")
    else => {
      tab.click("Next tree")
      expect birch.message() != no_such_tree
      tab.back()
    }
  }

  birch.wait_for_puzzle()
  expect not ["", no_such_tree].has(birch.message())
}
