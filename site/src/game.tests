import test_tabs { role, wait }
import ./helpers { first_birch, first_lesson }

with test_tabs

test "a hint that's only looked at costs the unaided win, even after a reload" {
  lesson = first_lesson()
  lesson.tab.click("Hint")
  lesson.tab.reload()
  wait(200ms)
  expect lesson.badge() == ""
  lesson.drag("B1", 2)
  expect lesson.badge() == "Solved"
}

test "so does another tab's hint, even one that this tab hadn't heard of" {
  set_time_limit(120s)
  (one, two) = (first_lesson(), first_lesson())
  before = one.tab.stored(:local, "shelves")
  one.tab.click("Hint")
  after = one.tab.stored(:local, "shelves")
  one.tab.close()
  two.tab.store(:local, "shelves", before)
  two.tab.store(:local, "shelves", after, is_heard: false)
  two.drag("B1", 2)
  expect two.badge() == "Solved"
}

test "so does a hint that couldn't be saved at the time" {
  lesson = first_lesson()
  lesson.tab.set_storage_full(true)
  lesson.tab.click("Hint")
  lesson.tab.set_storage_full(false)
  lesson.drag("B1", 2)
  lesson.tab.reload()
  expect lesson.badge() == "Solved"
}

test "a hint that's asked for on an out-of-date board is neither shown nor counted" {
  set_time_limit(120s)
  birch = first_birch()
  birch.tap("A3")
  marked = birch.tab.stored(:local, "shelves")
  birch.tab.click("Undo")
  birch.tab.store(:local, "shelves", marked, is_heard: false)
  birch.tab.click("Hint")
  expect birch.tab.is_visible("Hint") and birch.tab.is_enabled("Start over")
  birch.solve_first_birch()
  expect birch.badge() == "Unaided"
}

test "the rules explain how hints are counted" {
  tab = first_lesson().tab
  tab.click("How to play")
  expect tab.has_text(role(:dialog), "each hint that you're shown counts one")
  expect tab.has_text(
    role(:dialog),
    "The tree is Unaided if you had no hint, and otherwise Solved.",
  )
}
