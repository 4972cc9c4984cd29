// Forgetting a tree from the field book's Begun list.
import test_tabs { BrowserTab, css, wait }
import ./helpers {
  Sitting, begun_tab, chapter, counts, first_birch, names_in_book, open_begun_list, press_twice,
  sit_at,
}

with test_tabs

const forget_question = css(".book .question")

fn forget(tab: BrowserTab, title: Str) {
  for button in ["Forget {title}", "Forget it"] { tab.click(button) }
}

fn is_fresh(tab: BrowserTab) -> Bool {
  ["Undo", "Redo", "Start over"].all(tool => tab.is_disabled(tool)) and tab.is_enabled("Hint")
}

// Marks A3 on birch-2 and birch-10, and A1 on oak-1, which is left open under the Begun list.
fn three_marks() -> Sitting {
  sitting = sit_at("birch-2")
  sitting.tap("A3")
  sitting.go_to("birch-10")
  sitting.tap("A3")
  sitting.go_to("oak-1")
  sitting.tap("A1")
  open_begun_list(sitting.tab)
  sitting
}

test "a forgotten tree is new, and the others keep their marks and their steps to undo" {
  set_time_limit(120s)
  sitting = three_marks()
  tab = sitting.tab
  tab.click("Forget Birch no. 10")
  expect tab.name_of(forget_question) == "Forget Birch no. 10?" and tab.is_focused("Keep it")
  expect tab.texts(css(".question p"))
    == ["It loses its stretches and marks. This can't be undone."]
  tab.click("Forget it")
  expect names_in_book(tab, ".begun") == ["Birch no. 2, begun", "Oak no. 1, begun"]
  expect tab.texts(counts) == ["2 trees"] and tab.is_focused("Forget Oak no. 1")
  tab.click(chapter("Birch"))
  expect tab.is_visible("Birch no. 10, new")

  for button in ["Close", "Undo"] { tab.click(button) }
  expect not sitting.is_marked("A1")
  tab.click("Redo")
  expect sitting.is_marked("A1")
  sitting.reload()
  expect sitting.is_marked("A1")
  sitting.go_to("birch-2")
  expect sitting.is_marked("A3")
  sitting.go_to("birch-10")
  expect not sitting.is_marked("A3") and is_fresh(tab)
}

test "by keys, Keep it and Escape change nothing, and the focus always has somewhere to go" {
  set_time_limit(120s)
  tab = three_marks().tab
  saved = tab.stored(:local, "shelves")
  while not tab.is_focused("Forget Birch no. 2") { tab.press("tab") }
  for answer in ["enter", "escape"] {
    for key in ["enter", "h", "ctrl+z"] { tab.press(key) }
    expect tab.is_visible(forget_question)
    tab.press(answer)
    expect not tab.is_visible(forget_question) and tab.is_focused("Forget Birch no. 2")
    expect tab.stored(:local, "shelves") == saved
  }

  while not tab.is_focused("Forget Oak no. 1") { tab.press("tab") }
  for next in ["Forget Birch no. 10", "Forget Birch no. 2", begun_tab] {
    for key in ["space", "tab", "enter"] { tab.press(key) }
    expect tab.is_focused(next)
  }

  expect tab.texts(counts) == ["0 trees"]
}

test "forgetting the open tree leaves nothing to undo or redo, and it can still be won unaided" {
  set_time_limit(120s)
  birch = first_birch()
  tab = birch.tab
  birch.grow([".=o=.o", ".....o", "...o..", "..o..o"])
  for cell in ["A3", "A4"] { birch.tap(cell) }
  tab.click("Undo")
  open_begun_list(tab)
  forget(tab, "Birch no. 1")
  tab.click("Close")
  expect tab.address() == "/?tree=birch-1" and is_fresh(tab) and not birch.is_marked("A3")
  birch.tap("A3")
  tab.click("Field book")
  expect tab.is_visible("Birch no. 1, begun")
  tab.click("Close")
  birch.solve_first_birch()
  tab.click("Field book")
  expect tab.is_visible("Birch no. 1, unaided")
}

test "the Forget question goes if another tab changes the board, and a yes clears that tab's too" {
  set_time_limit(120s)
  (one, two) = (first_birch(), first_birch())
  two.tap("A3")
  open_begun_list(one.tab)
  one.tab.click("Forget Birch no. 1")
  two.tap("A4")
  expect not one.tab.is_visible(forget_question) and one.tab.is_focused("Forget Birch no. 1")
  expect two.is_marked("A3") and two.is_marked("A4")

  // It doesn't come back with the board that it was asked about.
  two.tab.click("Undo")
  expect not one.tab.is_visible(forget_question)
  two.tab.click("Redo")
  forget(one.tab, "Birch no. 1")
  expect is_fresh(two.tab) and not two.is_marked("A3")
}

test "the Forget question stays if another tab plays on another tree" {
  set_time_limit(120s)
  (one, two) = (first_birch(), sit_at("birch-2"))
  one.tap("A3")
  open_begun_list(one.tab)
  one.tab.click("Forget Birch no. 1")
  two.tap("A3")
  one.tab.click("Forget it")
  expect names_in_book(one.tab, ".begun") == ["Birch no. 2, begun"]
  expect two.is_marked("A3") and two.tab.is_enabled("Undo")
}

test "a hinted tree is new once it's forgotten, but can't be won unaided" {
  set_time_limit(120s)
  birch = first_birch()
  tab = birch.tab
  tab.click("Hint")
  open_begun_list(tab)
  tab.click("Forget Birch no. 1")
  expect tab.has_text(forget_question, "Any hints still count, so it can't be won unaided.")
  tab.click("Forget it")
  expect tab.texts(counts) == ["0 trees"]
  birch.reload()
  tab.click("Field book")
  expect tab.is_visible("Birch no. 1, new, 1 hint")
  tab.click("Close")
  birch.solve_first_birch()
  expect birch.badge() == "Solved"
}

test "forgetting a board that's already bare takes its hint and its Redo too, in every tab" {
  set_time_limit(120s)
  (one, two) = (first_birch(), first_birch())
  (tab, other) = each((one.tab, two.tab), (two.tab, one.tab))

  // The second time, even the saved board is the same before and after.
  for round in 1..=2 {
    if round == 1 {
      one.tap("A3")
      one.tab.click("Undo")
    }

    one.tab.click("Hint")
    expect one.tab.is_visible("Do it") and one.tab.is_enabled("Redo") == (round == 1)
    open_begun_list(tab)
    expect names_in_book(tab, ".begun")
      == ["Birch no. 1, begun, {round.with_noun("hint", "hints")}"]
    forget(tab, "Birch no. 1")
    tab.click("Close")
    expect is_fresh(tab) and is_fresh(other)
  }

  // Word of another tree doesn't make either tab drop its steps again.
  one.tap("A3")
  two.go_to("birch-2")
  expect one.tab.is_enabled("Undo")
}

test "a tree from before the book can be forgotten before its puzzle is set, and isn't unaided" {
  set_time_limit(120s)
  birch = first_birch()
  tab = birch.tab

  // This doesn't wait for the puzzle.
  tab.reload()
  tab.store(:local, "shelves", `{"boards":{"birch-1":{"reaches":[0,1,0,0,0,0,0,0,0,0,0,0]}}}`)
  open_begun_list(tab)
  forget(tab, "Birch no. 1")
  expect tab.texts(counts) == ["0 trees"] and tab.is_visible("Growing the fungi…")
  tab.click("Close")
  birch.wait_for_puzzle()
  expect is_fresh(tab)
  birch.solve_first_birch()
  expect birch.badge() == "Solved"
}

test "Forget it doesn't forget another tab's move that this one hadn't heard of" {
  set_time_limit(120s)
  birch = first_birch()
  for cell in ["A3", "A4"] { birch.tap(cell) }
  newer = birch.tab.stored(:local, "shelves")
  birch.tab.click("Undo")
  open_begun_list(birch.tab)
  birch.tab.click("Forget Birch no. 1")
  birch.tab.store(:local, "shelves", newer, is_heard: false)
  birch.tab.click("Forget it")
  expect birch.tab.is_focused("Forget Birch no. 1") and birch.tab.stored(:local, "shelves") == newer
  birch.tab.click("Close")
  expect birch.is_marked("A3") and birch.is_marked("A4")
}

test "if another tab wins or forgets its tree, the Forget question leaves the focus in the book" {
  set_time_limit(120s)
  (lesson, tab) = (sit_at("hazel-1"), first_birch().tab)
  lesson.tab.click("Hint")
  open_begun_list(tab)
  tab.click("Forget Lesson 1: Stretch a shelf")
  if each(true, false) {
    lesson.drag("B1", 2)
  } else {
    open_begun_list(lesson.tab)
    forget(lesson.tab, "Lesson 1: Stretch a shelf")
  }

  expect not tab.is_visible(forget_question) and tab.is_focused(begun_tab)
}

test "neither a double click nor a press outside the Forget question answers it" {
  set_time_limit(120s)
  birch = first_birch()
  tab = birch.tab
  birch.tap("A3")
  saved = tab.stored(:local, "shelves")
  tab.resize(360, 550)
  open_begun_list(tab)
  button = tab.bounding_box("Forget Birch no. 1")
  tab.point_at("Forget Birch no. 1", 8.0, button.height - 8.0)
  tab.double_click("Forget Birch no. 1")
  wait(500ms)
  expect not tab.bounding_box("Forget it").overlaps(button) and tab.is_focused("Keep it")
  tab.point_at(forget_question, -15.0, -150.0)
  tab.pointer_down()
  tab.pointer_up()
  for key in ["h", "ctrl+z"] { tab.press(key) }
  expect tab.is_visible(forget_question) and tab.stored(:local, "shelves") == saved
}

test "a slow double tap on any part of a Forget button forgets nothing" {
  set_time_limit(300s)
  birch = sit_at("birch-1", pointer: :finger, screen: each((360, 550), (390, 800), (660, 370)))
  tab = birch.tab
  for number in 1..=3 {
    birch.go_to("birch-{number}")
    birch.tap("A3")
  }

  saved = tab.stored(:local, "shelves")
  open_begun_list(tab)
  for number in 1..=3 {
    button = "Forget Birch no. {number}"
    tab.hover(button)
    box = tab.bounding_box(button)
    for (across, down) in [(0.1, 0.1), (0.9, 0.1), (0.1, 0.9), (0.9, 0.9), (0.5, 0.5)] {
      wait(700ms)
      press_twice(tab, :finger, (box.x + box.width * across, box.y + box.height * down), 700ms)
      expect tab.stored(:local, "shelves") == saved
      expect tab.name_of(forget_question) == "{button}?"
      tab.press("escape")
    }
  }

  for button in ["Forget Birch no. 1", "Forget it"] { tab.tap(button) }
  expect names_in_book(tab, ".begun") == ["Birch no. 2, begun", "Birch no. 3, begun"]
}
