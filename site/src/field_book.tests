import test_tabs { TestColor, css, open_tab, role, wait }
import ./helpers {
  Sitting, begun_tab, chapter, counts, first_birch, names_in_book, open_begun_list, sit_at,
}

with test_tabs

// Opens the book to read what it says of one of the first 50 trees, and of their wood.
fn look_up(sitting: Sitting, number: Int) -> List<Text> {
  sitting.tab.click("Field book")
  name = sitting.tab.name_of(css(".trees li:nth-child({number}) button"))
  lines = [name] + sitting.tab.texts(counts)
  sitting.tab.click("Close")
  lines
}

fn new_oaks(first: Int, count: Int) -> List<Text> {
  List.filled_by(count, i => "Oak no. {first + i}, new")
}

test "the book opens at the current tree's page, without waiting for its puzzle" {
  set_time_limit(120s)
  tab = open_tab("/?tree=oak-119")
  tab.click("Next tree")
  tab.click("Field book")
  expect tab.is_visible("Growing the fungi…")
  expect names_in_book(tab, ".trees") == new_oaks(101, 50)
  expect tab.texts(counts) == ["0 solved, 0 unaided"]
  expect tab.texts(css(".trees [aria-current=true] strong")) == ["120"]

  tab.click("Previous page")
  expect tab.texts(css(".trees strong")) == List.filled_by(50, i => "{51 + i}")
  tab.type("Page", "9901 to 9950")
  tab.click("Next page")
  expect names_in_book(tab, ".trees") == new_oaks(9951, 49)
  expect tab.attribute("Next page", "aria-disabled") == "true"

  tab.click(chapter("Lessons"))
  expect tab.texts(css(".trees strong")) == ["1", "2", "3", "4"]
  expect tab.texts(css(".book option")) == ["1 to 4"]
  expect tab.is_visible("Lesson 4: Around the back, new")
}

test "choosing a tree opens it, and choosing the current one leaves no step for Back" {
  set_time_limit(120s)
  tab = first_birch().tab
  for _ in 0..2 {
    tab.click("Field book")
    tab.click("Birch no. 7, new")
    expect not tab.is_visible(role(:dialog)) and tab.texts(css("h2")) == ["Birch no. 7"]
  }

  tab.back()
  expect tab.address() == "/?tree=birch-1"
}

test "a win by hand is unaided, and stays so when the tree is solved again by hints" {
  set_time_limit(120s)
  birch = first_birch()
  birch.solve_first_birch()
  unaided: List<Text> = ["Birch no. 1, unaided", "1 solved, 1 unaided"]
  expect birch.badge() == "Unaided" and look_up(birch, 1) == unaided
  birch.start_over()
  birch.solve_by_hints()
  birch.tab.reload()
  expect birch.badge() == "Unaided" and look_up(birch, 1) == unaided
}

test "a win by hints alone is solved, and shows how many it took" {
  set_time_limit(120s)
  birch = first_birch()
  birch.solve_by_hints()
  expect birch.badge() == "Solved"
  expect look_up(birch, 1) == ["Birch no. 1, solved, 9 hints", "1 solved, 0 unaided"]
  birch.tab.click("Field book")
  expect birch.tab.texts(css(".trees button"))[..2] == ["1 solved 9 hints", "2 new"]
}

test "a hint counts unless its board is the last one's, and the first win fixes the count" {
  set_time_limit(120s)
  birch = first_birch()
  tab = birch.tab
  birch.press("h escape h")
  birch.reload()
  tab.click("Hint")
  expect look_up(birch, 1)[0] == "Birch no. 1, begun, 1 hint"
  for button in ["Do it", "Hint"] { tab.click(button) }
  expect look_up(birch, 1)[0] == "Birch no. 1, begun, 2 hints"
  for button in ["Undo", "Hint"] { tab.click(button) }
  expect look_up(birch, 1)[0] == "Birch no. 1, begun, 3 hints"
  birch.tap("A3")
  birch.start_over()
  expect look_up(birch, 1)[0] == "Birch no. 1, begun, 3 hints"
  birch.solve_first_birch()
  expect look_up(birch, 1)[0] == "Birch no. 1, solved, 3 hints"
  for button in ["Undo", "Hint"] { tab.click(button) }
  expect tab.is_visible("Do it") and look_up(birch, 1)[0] == "Birch no. 1, solved, 3 hints"
}

test "hints from two tabs add up, and an open book follows the other tab" {
  set_time_limit(120s)
  (one, two) = (first_birch(), first_birch())
  one.tab.click("Hint")
  two.tap("A3")
  for button in ["Hint", "Field book"] { two.tab.click(button) }
  one.solve_first_birch()
  expect two.tab.is_visible("Birch no. 1, solved, 2 hints")
  expect two.tab.texts(counts) == ["1 solved, 0 unaided"]
}

// The page wrote this before it had a book, when birch-1 was solved and A3 was marked on birch-2.
const saved_before_the_book = `{"boards":{"birch-1":{"reaches":[2,0,0,0,1,1,1,2,0,0,1,1],"marks":[]},"birch-2":{"reaches":[0,0,0,0,0,0,0,0,0,0,0,0],"marks":[[2,0]]}},"solved":["birch-1"],"recent":["birch-2"]}`

test "boards and wins from before the book are kept, and their hints are unknown" {
  set_time_limit(120s)
  birch = sit_at("birch-1", saved: saved_before_the_book)
  tab = birch.tab
  expect birch.is_solved() and birch.badge() == "Solved"
  expect [1, 2].map(it => look_up(birch, it)[0]) == ["Birch no. 1, solved", "Birch no. 2, begun"]

  tab.click("Next tree")
  birch.wait_for_puzzle()
  expect birch.is_marked("A3")
  birch.grow(["o..===", "o.=o.=", "..o.o=", ".o==.."])
  expect look_up(birch, 2) == ["Birch no. 2, solved", "2 solved, 0 unaided"]

  tab.click("Next tree")
  birch.wait_for_puzzle()
  birch.grow(["=.o===", "..=o.o", "...==o", "o.=o.="])
  expect look_up(birch, 3) == ["Birch no. 3, unaided", "3 solved, 1 unaided"]
}

test "no key, wherever the focus is in the book, changes the game or what's saved" {
  set_time_limit(180s)
  lesson = sit_at("hazel-4")
  tab = lesson.tab
  lesson.press("right space down space ctrl+z h")
  (screen, saved) = (tab.screen(), tab.stored(:local, "shelves"))
  tab.press_in("Field book", "enter")

  // This goes past the last stop, where nothing has the focus, and round again.
  for _ in 0..16 {
    for key in ["tab", "h", "a", "ctrl+z", "ctrl+z", "ctrl+shift+z"] { tab.press(key) }
  }

  tab.press("escape")
  expect tab.screen() == screen and tab.stored(:local, "shelves") == saved
  expect tab.is_focused("Field book") and lesson.drawn() == ["x#.#..", ".#....", "..#.#."]
  tab.click("Redo")
  expect lesson.drawn() == ["x#.#..", "x#....", "..#.#."]
}

test "the keys alone can reach any wood, page and tree" {
  set_time_limit(120s)
  tab = first_birch().tab
  tab.press_in("Field book", "enter")
  while not tab.is_focused(css(".book [aria-selected=true]")) { tab.press("tab") }
  tab.press("right")
  while not tab.is_focused("Page") { tab.press("tab") }
  for key in ["end", "up", "tab", "enter", "enter"] { tab.press(key) }
  expect tab.is_focused("Next page")
  while not tab.is_focused("Beech no. 9952, new") { tab.press("tab") }
  tab.press("enter")
  expect tab.address() == "/?tree=beech-9952" and tab.is_focused("Field book")
}

fn first_row(oak: Sitting) -> List<TestColor> {
  List.filled_by(12, column => oak.color("A1", across: 0.5 + F64(column), down: 0.76))
}

test "the book's number box opens a tree of the wood that's shown, and refuses anything else" {
  set_time_limit(120s)
  oak = sit_at("oak-120")
  tab = oak.tab
  (colors, saved) = (first_row(oak), tab.stored(:local, "shelves"))
  for button in ["Field book", chapter("Birch")] { tab.click(button) }
  for typed in ["0", "10000", "2.5", "had", "a", ""] {
    tab.type("Tree number", typed)
    expect not tab.is_visible("Birch has trees 1 to 9999.")
    tab.press("enter")
    expect tab.texts(css(".book [role=alert]")) == ["Birch has trees 1 to 9999."]
  }

  wait(500ms)
  expect tab.count(css(".message .hint")) == 0 and tab.stored(:local, "shelves") == saved
  expect first_row(oak) == colors
  tab.type("Tree number", "77")
  tab.click("Open")
  expect not tab.is_visible(role(:dialog)) and tab.texts(css("h2")) == ["Birch no. 77"]
  tab.back()
  expect tab.texts(css("h2")) == ["Oak no. 120"] and tab.address() == "/?tree=oak-120"
}

test "the lessons' number box refuses in words of its own" {
  tab = open_tab("/")
  tab.click("Field book")
  for (title, typed, refusal) in [
    ("Lessons", "5", "The lessons are 1 to 4."),
    ("Birch", "0", "Birch has trees 1 to 9999."),
  ] {
    tab.click(chapter(title))
    tab.type("Tree number", typed)
    tab.press("enter")
    expect tab.texts(css(".book [role=alert]")) == [refusal]
  }
}

test "the Begun list has each tree with a mark or a hint, and the book leaves Redo alone" {
  set_time_limit(120s)
  sitting = sit_at("oak-1")
  tab = sitting.tab
  open_begun_list(tab)
  expect tab.texts(counts) == ["0 trees"] and tab.is_visible(css(".book .empty"))
  tab.press("escape")
  sitting.tap("A1")
  sitting.go_to("birch-10")
  sitting.tap("A3")
  sitting.go_to("birch-2")
  tab.click("Hint")
  sitting.go_to("birch-1")
  sitting.tap("A3")
  for button in ["Undo", "Field book", begun_tab] { tab.click(button) }
  expect names_in_book(tab, ".begun")
    == ["Birch no. 2, begun, 1 hint", "Birch no. 10, begun", "Oak no. 1, begun"]

  for button in [chapter("Birch"), "Birch no. 1, new", "Redo"] { tab.click(button) }
  expect sitting.is_marked("A3")
  for button in ["Field book", begun_tab, "Oak no. 1, begun"] { tab.click(button) }
  expect tab.texts(css("h2")) == ["Oak no. 1"]
}

test "if another tab wins the begun tree that has the focus, the game's keys still do nothing" {
  set_time_limit(120s)
  (one, two) = (sit_at("hazel-1"), first_birch())
  one.tap("A2")
  open_begun_list(two.tab)
  two.tab.focus("Lesson 1: Stretch a shelf, begun")
  one.drag("B1", 2)
  two.tab.press("h")
  expect two.tab.texts(counts) == ["0 trees"] and two.tab.count(css(".message .hint")) == 0
}
