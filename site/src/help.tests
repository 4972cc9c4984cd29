// The "How to play" dialog.
import test_tabs { css, role }
import ./helpers { birch_hint, first_birch, first_lesson, hold }

with test_tabs

test "How to play opens in a dialog, where the game's keys do nothing" {
  lesson = first_lesson()
  lesson.tab.click("How to play")
  expect lesson.tab.has_text(role(:dialog), "Shelves in a row never touch")
  lesson.tab.press("h")
  lesson.tab.press("escape")
  expect not lesson.tab.is_visible(role(:dialog)) and lesson.tab.is_visible("Hint")
}

test "How to play lists the keys in a narrow window too, as on a laptop that's zoomed in" {
  tab = first_lesson().tab
  tab.resize(640, 400)
  tab.click("How to play")
  expect tab.has_text(role(:dialog), "the arrow keys move") and tab.has_text(role(:dialog), "Redo")
}

test "How to play says all the same things in a window of any size" {
  set_time_limit(120s)
  tab = first_lesson().tab
  tab.click("How to play")
  in_full = tab.texts(role(:dialog))
  for (width, height) in [(320, 568), (640, 400), (800, 1200), (1000, 700)] {
    tab.resize(width, height)
    expect tab.texts(role(:dialog)) == in_full and not tab.overflows_horizontally(role(:dialog))
  }
}

test "How to play explains how hints are counted" {
  tab = first_lesson().tab
  tab.click("How to play")
  expect tab.has_text(role(:dialog), "each hint that you're shown counts one")
  expect tab.has_text(
    role(:dialog),
    "The tree is Unaided if you had no hint, and otherwise Solved.",
  )
}

test "How to play mentions forgetting" {
  tab = first_birch().tab
  tab.click("How to play")
  expect tab.has_text(role(:dialog), "press Forget beside it in the field book's Begun list")
}

test "Escape closes How to play and leaves a hint in sight, even if it's held" {
  birch = first_birch()
  birch.press("right h right")
  birch.tab.click("How to play")
  expect birch.tab.has_text(role(:dialog), "Put the hint away")
  hold(birch, "escape", each(0, 3))
  expect not birch.tab.is_visible(role(:dialog)) and birch.message() == birch_hint
  birch.tab.click("Do it")
  expect birch.tab.has_text(css(".table ul"), "The 0 at C4 spans C to D")
}
