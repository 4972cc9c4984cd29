import test_tabs { css, open_blank_tab, open_tab, role, wait }
import ./helpers { Sitting, first_birch, names_in_book, sit_at }

with test_tabs

const counts = css(".book .counts")

// Opens the book to read what it says of one of the first 50 trees, and of their wood.
fn look_up(sitting: Sitting, number: Int) -> List<Text> {
  sitting.tab.click("Field book")
  name = sitting.tab.name_of(css(".trees li:nth-child({number}) button"))
  lines = [name] + sitting.tab.texts(counts)
  sitting.tab.click("Close")
  lines
}

fn new_oaks(first: Int, count: Int) -> List<Text> {
  List.filled_by(count, i => "Oak no. {first + i}, new")
}

test "the book opens at the current tree's page, without waiting for its puzzle" {
  set_time_limit(120s)
  tab = open_tab("/?tree=oak-119")
  tab.click("Next tree")
  tab.click("Field book")
  expect tab.is_visible("Growing the fungi…")
  expect names_in_book(tab, ".trees") == new_oaks(101, 50)
  expect tab.texts(counts) == ["0 solved, 0 unaided"]
  expect tab.texts(css(".trees [aria-current=true] strong")) == ["120"]

  tab.click("Previous page")
  expect tab.texts(css(".trees strong")) == List.filled_by(50, i => "{51 + i}")
  tab.type("Page", "9901 to 9950")
  tab.click("Next page")
  expect names_in_book(tab, ".trees") == new_oaks(9951, 49)
  expect tab.attribute("Next page", "aria-disabled") == "true"

  tab.click(css(".book [role=tab]", text: "Lessons"))
  expect tab.texts(css(".trees strong")) == ["1", "2", "3", "4"]
  expect tab.texts(css(".book option")) == ["1 to 4"]
  expect tab.is_visible("Lesson 4: Around the back, new")
}

test "choosing a tree opens it, and choosing the current one leaves no step for Back" {
  set_time_limit(120s)
  tab = first_birch().tab
  for _ in 0..2 {
    tab.click("Field book")
    tab.click("Birch no. 7, new")
    expect not tab.is_visible(role(:dialog)) and tab.texts(css("h2")) == ["Birch no. 7"]
  }

  tab.back()
  expect tab.address() == "/?tree=birch-1"
}

test "a win by hand is unaided, and stays so when the tree is solved again by hints" {
  set_time_limit(120s)
  birch = first_birch()
  birch.solve_first_birch()
  unaided: List<Text> = ["Birch no. 1, unaided", "1 solved, 1 unaided"]
  expect birch.badge() == "Unaided" and look_up(birch, 1) == unaided
  birch.start_over()
  birch.solve_by_hints()
  birch.tab.reload()
  expect birch.badge() == "Unaided" and look_up(birch, 1) == unaided
}

test "a win by hints alone is solved, and shows how many it took" {
  set_time_limit(120s)
  birch = first_birch()
  birch.solve_by_hints()
  expect birch.badge() == "Solved"
  expect look_up(birch, 1) == ["Birch no. 1, solved, 9 hints", "1 solved, 0 unaided"]
  birch.tab.click("Field book")
  expect birch.tab.texts(css(".trees button"))[..2] == ["1 solved 9 hints", "2 new"]
}

test "a hint counts unless its board is the last one's, and the first win fixes the count" {
  set_time_limit(120s)
  birch = first_birch()
  tab = birch.tab
  birch.press("h escape h")
  tab.reload()
  wait(200ms)
  tab.click("Hint")
  expect look_up(birch, 1)[0] == "Birch no. 1, begun, 1 hint"
  for button in ["Do it", "Hint"] { tab.click(button) }
  expect look_up(birch, 1)[0] == "Birch no. 1, begun, 2 hints"
  for button in ["Undo", "Hint"] { tab.click(button) }
  expect look_up(birch, 1)[0] == "Birch no. 1, begun, 3 hints"
  birch.tap("A3")
  birch.start_over()
  expect look_up(birch, 1)[0] == "Birch no. 1, begun, 3 hints"
  birch.solve_first_birch()
  expect look_up(birch, 1)[0] == "Birch no. 1, solved, 3 hints"
  for button in ["Undo", "Hint"] { tab.click(button) }
  expect tab.is_visible("Do it") and look_up(birch, 1)[0] == "Birch no. 1, solved, 3 hints"
}

test "hints from two tabs add up, and an open book follows the other tab" {
  set_time_limit(120s)
  (one, two) = (first_birch(), first_birch())
  one.tab.click("Hint")
  two.tap("A3")
  for button in ["Hint", "Field book"] { two.tab.click(button) }
  one.solve_first_birch()
  expect two.tab.is_visible("Birch no. 1, solved, 2 hints")
  expect two.tab.texts(counts) == ["1 solved, 0 unaided"]
}

// The page wrote this before it had a book, when birch-1 was solved and A3 was marked on birch-2.
const saved_before_the_book = `{"boards":{"birch-1":{"reaches":[2,0,0,0,1,1,1,2,0,0,1,1],"marks":[]},"birch-2":{"reaches":[0,0,0,0,0,0,0,0,0,0,0,0],"marks":[[2,0]]}},"solved":["birch-1"],"recent":["birch-2"]}`

test "boards and wins from before the book are kept, and their hints are unknown" {
  set_time_limit(120s)
  tab = open_blank_tab()
  tab.store(:local, "shelves", saved_before_the_book)
  tab.visit("/?tree=birch-1")
  tab.set_frame_rate(10)
  wait(200ms)
  birch = Sitting { tab, girth: 6, height: 4 }
  expect birch.is_solved() and birch.badge() == "Solved"
  expect [1, 2].map(it => look_up(birch, it)[0]) == ["Birch no. 1, solved", "Birch no. 2, begun"]

  tab.click("Next tree")
  wait(200ms)
  birch.point_at("A3")
  expect birch.message().starts_with("A3 is marked as bare.")
  birch.grow(["o..===", "o.=o.=", "..o.o=", ".o==.."])
  expect look_up(birch, 2) == ["Birch no. 2, solved", "2 solved, 0 unaided"]

  tab.click("Next tree")
  wait(200ms)
  birch.grow(["=.o===", "..=o.o", "...==o", "o.=o.="])
  expect look_up(birch, 3) == ["Birch no. 3, unaided", "3 solved, 1 unaided"]
}

test "no key, wherever the focus is in the book, changes the game or what's saved" {
  set_time_limit(180s)
  lesson = sit_at("hazel-4", 6, 3)
  tab = lesson.tab
  lesson.press("right space down space ctrl+z h")
  (screen, saved) = (tab.screen(), tab.stored(:local, "shelves"))
  tab.press_in("Field book", "enter")

  // This goes past the last stop, where nothing has the focus, and round again.
  for _ in 0..16 {
    for key in ["tab", "h", "a", "ctrl+z", "ctrl+z", "ctrl+shift+z"] { tab.press(key) }
  }

  tab.press("escape")
  expect tab.screen() == screen and tab.stored(:local, "shelves") == saved
  expect tab.is_focused("Field book") and lesson.drawn() == ["x#.#..", ".#....", "..#.#."]
  tab.click("Redo")
  expect lesson.drawn() == ["x#.#..", "x#....", "..#.#."]
}

test "the keys alone can reach any wood, page and tree" {
  set_time_limit(120s)
  tab = first_birch().tab
  tab.press_in("Field book", "enter")
  while not tab.is_focused(css(".book [aria-selected=true]")) { tab.press("tab") }
  tab.press("right")
  while not tab.is_focused("Page") { tab.press("tab") }
  for key in ["end", "up", "tab", "enter", "enter"] { tab.press(key) }
  expect tab.is_focused("Next page")
  while not tab.is_focused("Beech no. 9952, new") { tab.press("tab") }
  tab.press("enter")
  expect tab.address() == "/?tree=beech-9952" and tab.is_focused("Field book")
}
