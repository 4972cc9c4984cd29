// The page as a whole, and going from one tree to another.
import test_tabs { css, open_tab, wait }
import ./helpers { first_birch, first_lesson, seam_lesson, sit_at }

with test_tabs

test "the page opens at the first lesson" {
  tab = open_tab("/")
  wait(100ms)
  expect tab.texts(css("h2")) == ["Lesson 1: Stretch a shelf"]
  expect tab.is_visible(css(".bark"))
}

test "README.md's example solves the first birch, unaided, at its last drag" {
  birch = first_birch()
  for (cell, columns) in [("C1", 1), ("C4", 1), ("F2", -2), ("D3", 2), ("C1", -1), ("D3", -1)] {
    birch.drag(cell, columns)
    expect not birch.is_solved()
  }

  birch.drag("C4", -1)
  expect birch.message() == "Every shelf has found its width." and birch.badge() == "Unaided"
}

test "a solved lesson is counted, and leads on to the next" {
  lesson = first_lesson()
  expect lesson.tab.is_disabled("Previous tree")
  lesson.drag("B1", 1)
  expect lesson.tab.count(css("h2 .badge")) == 0
  lesson.drag("C1", 1)
  expect lesson.tab.texts(css("h2 .badge")) == ["Unaided"]
  expect lesson.tab.texts(css("[role=tab] small"))[..2] == ["Start here · 1 solved", "Easy"]
  lesson.tab.click("On to the next")
  lesson.wait_for_puzzle()
  expect lesson.tab.texts(css("h2")) == ["Lesson 2: Meet halfway"] and not lesson.is_solved()
  expect lesson.tab.address() == "/?tree=hazel-2"

  lesson.tab.back()
  lesson.wait_for_puzzle()
  expect lesson.is_solved()
}

test "the last lesson leads to the birches, and the last birch nowhere" {
  tab = seam_lesson().tab
  tab.click("Next tree")
  expect tab.texts(css("h2")) == ["Birch no. 1"]
  tab.visit("/?tree=birch-9999")
  expect tab.is_disabled("Next tree")
}

test "each wood opens where it was left, and so does the page" {
  tab = sit_at("birch-7").tab
  tab.click(css("[role=tab]", showing: "Beech"))
  expect tab.texts(css("h2")) == ["Beech no. 1"]
  tab.click(css("[role=tab]", showing: "Birch"))
  expect tab.texts(css("h2")) == ["Birch no. 7"]
  tab.visit("/")
  expect tab.texts(css("h2")) == ["Birch no. 7"] and tab.address() == "/?tree=birch-7"
}

test "leaving a tree before it has grown shows only the one that was chosen last" {
  lesson = seam_lesson()
  lesson.tab.click("Next tree")
  expect lesson.tab.is_visible("Growing the fungi…") and lesson.tab.is_disabled("Hint")
  lesson.tab.press("h")
  lesson.tab.back()
  lesson.wait_for_puzzle()
  expect lesson.drawn() == [".#.#..", ".#....", "..#.#."] and lesson.tab.is_enabled("Hint")
}

test "clicking about at random breaks nothing" {
  set_time_limit(180s)
  first_lesson().tab.run_random_steps(40)
}
