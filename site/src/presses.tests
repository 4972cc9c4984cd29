// Double clicks, double taps and held keys, around the dialogs.
import test_tabs { BrowserTab, css, wait }
import ./helpers {
  Place, Pointer, Screen, begun_tab, first_birch, hold, laptop, middle_of, open_begun_list,
  press_at, press_twice, sit_at,
}
import ./play/saves

with test_tabs

const phone: Screen = (390, 800)

test "a double click on a begun tree in the book only closes the book" {
  set_time_limit(120s)
  birch = sit_at("birch-7", screen: laptop)
  tab = birch.tab
  for cell in ["C2", "A1", "B1"] { birch.tap(cell) }
  for button in ["Undo", "Field book"] { tab.click(button) }
  wait(1s)
  press_twice(tab, :mouse, middle_of(tab, "Birch no. 7, begun"), each(150ms, 400ms))
  expect not tab.is_visible(css("dialog")) and birch.marks() == "A1 C2"
  tab.click("Redo")
  expect birch.marks() == "A1 B1 C2"
}

test "a double click on a new tree opens it bare, and a click a second later counts" {
  set_time_limit(120s)
  birch = sit_at("birch-1", screen: laptop)
  tab = birch.tab
  tab.click("Field book")
  wait(1s)
  press_twice(tab, :mouse, middle_of(tab, "Birch no. 7, new"), each(150ms, 400ms))
  wait(1s)
  expect tab.address() == "/?tree=birch-7" and birch.marks() == "" and tab.is_disabled("Undo")
  tab.click("Field book")
  expect tab.is_visible("Birch no. 7, new")
  tab.press("escape")
  birch.tap("C2")
  expect birch.marks() == "C2"
}

test "a double press on either answer to Start over is one press" {
  set_time_limit(180s)
  (pointer, screen) = each((Pointer.mouse, laptop), (Pointer.finger, phone))
  gap = each(150ms, 400ms)
  birch = sit_at("birch-1", pointer: pointer, screen: screen)
  tab = birch.tab
  for cell in ["A3", "A4"] { birch.tap(cell) }
  for button in ["Undo", "Start over"] { tab.click(button) }
  wait(1s)
  press_twice(tab, pointer, middle_of(tab, "Keep my board"), gap)
  expect birch.marks() == "A3"
  tab.click("Redo")
  expect birch.marks() == "A3 A4"

  tab.click("Start over")
  wait(1s)
  press_twice(tab, pointer, middle_of(tab, "Clear the board"), gap)
  expect birch.marks() == ""
  tab.click("Undo")
  expect birch.marks() == "A3 A4"
}

test "with no dialog involved, both halves of a double press count" {
  set_time_limit(120s)
  pointer = each(Pointer.mouse, Pointer.finger)
  birch = sit_at("birch-1", pointer: pointer, screen: laptop)
  tab = birch.tab
  for cell in ["A3", "A4", "B3"] { birch.tap(cell) }
  press_twice(tab, pointer, middle_of(tab, "Undo"), 150ms)
  expect birch.marks() == "A3"

  (box, (x, y)) = (tab.bounding_box(helpers.bark), birch.point("A4"))
  press_twice(tab, pointer, (box.x + x, box.y + y), 150ms)
  for marks in ["A3", "A3 A4", "A3"] {
    expect birch.marks() == marks
    tab.click("Undo")
  }
}

// What a press could change: what's shown, what's saved, the focus, and how the book is scrolled.
fn state_of(tab: BrowserTab, pointer: Pointer) -> List<Text> {
  // A mouse that rests on the bark has its cell described, with no press.
  if pointer == :mouse and tab.count(css("dialog")) == 0 { tab.hover(css("h1")) }
  focus = if tab.count(css(":focus")) == 1 { tab.name_of(css(":focus")) } else { "" }
  scroll = if tab.count(css(".book")) == 1 { tab.bounding_box(css(".today")).y } else { 0.0 }
  [tab.screen(), tab.stored(:local, "shelves") else "", focus, "{scroll}"]
}

// Every way to open or close a dialog by a press, in an order that can be played.
const tour: List<Text> = [
  "Start over", "Keep my board", "How to play", "Close", "How to play", "outside", "Field book",
  "Close", "Field book", "outside", "Field book", "Birch no. 18, new", "Field book", "Open",
  "Field book", "Forget Birch no. 3", "Keep it", "Forget Birch no. 2", "Forget it",
  "Birch no. 1, begun", "Start over", "Clear the board", "Field book", "Birch no. 5059, new",
]

// Gets the book ready for a stop on the tour.
fn prepare(tab: BrowserTab, stop: Str) {
  if stop == "Open" { tab.type("Tree number", "9") }
  if stop == "Forget Birch no. 3" { tab.click(begun_tab) }
}

fn begin_birches(tab: BrowserTab, count: Int) {
  reaches = List.filled(12, 0)
  boards = List.filled_by(count, i => saves.board("birch-{i + 1}", reaches, marks: [(2, 0)]))
  tab.store(:local, "shelves", saves.text(boards: boards))
}

test "whatever opens or closes a dialog, a second press there changes nothing, even if it slides" {
  set_time_limit(300s)
  (pointer, screen) = each((Pointer.mouse, laptop), (Pointer.finger, phone))
  (gap, slides) = each((150ms, true), (480ms, false))
  tab = sit_at("birch-1", pointer: pointer, screen: screen).tab
  begin_birches(tab, 14)
  for stop in tour {
    prepare(tab, stop)
    wait(600ms)
    place: Place = if stop == "outside" { (F64(screen.0) - 4.0, 4.0) } else { middle_of(tab, stop) }
    dialogs = tab.count(css("dialog"))
    press_at(tab, pointer, place)
    wait(gap)
    expect tab.count(css("dialog")) != dialogs
    once = state_of(tab, pointer)
    slide = if slides {
      (-20.0, if place.1 < 100.0 { 70.0 } else { -70.0 })
    } else {
      none
    }

    press_at(tab, pointer, (place.0 - 3.0, place.1 + 3.0), slide: slide)
    expect (stop, state_of(tab, pointer)) == (stop, once)
  }
}

test "after a dialog closes, a press that's further away or later counts, and so does a key" {
  set_time_limit(120s)
  birch = sit_at("birch-1", screen: laptop)
  tab = birch.tab
  birch.tap("A4")
  tab.click("Start over")
  wait(1s)

  // Behind this is the strip that repeats F3, to the left of A3.
  place = middle_of(tab, "Keep my board")
  press_twice(tab, :mouse, place, 150ms)
  match each("further", "later", "key") {
    "further" => {
      press_at(tab, :mouse, (place.0 + 45.0, place.1))
      expect birch.marks() == "A3 A4"
    }
    "later" => {
      wait(360ms)
      press_at(tab, :mouse, place)
      expect birch.marks() == "A4 F3"
    }
    else => {
      tab.press_in("Undo", "enter")
      expect birch.marks() == ""
    }
  }
}

test "a held Escape closes the question of forgetting, and it takes another to close the book" {
  birch = first_birch()
  tab = birch.tab
  birch.tap("A3")
  open_begun_list(tab)
  tab.click("Forget Birch no. 1")
  hold(birch, "escape", 5)
  expect tab.count(css("dialog")) == 1 and tab.is_focused("Forget Birch no. 1")
  tab.press("escape")
  expect tab.count(css("dialog")) == 0 and birch.marks() == "A3"
}

test "whatever opens, answers or closes a dialog, holding its key does just what one press does" {
  set_time_limit(300s)
  key = each("enter", "space")
  [once, held] = ["one", "other"].map(browser => {
    birch = sit_at("birch-1", browser: browser)
    begin_birches(birch.tab, 3)
    birch.tab.click("Hint")
    birch
  }) else panic("there are two")

  // Escape closes each dialog in turn, and then there's the tour, with Escape for a press outside.
  escapes: List<Text> = [
    "Start over", "outside", "Field book", "Forget Birch no. 3", "outside", "outside",
  ]
  for stop in escapes + tour {
    for sitting in [once, held] {
      prepare(sitting.tab, stop)
      if stop != "outside" {
        sitting.tab.focus(if stop == "Open" and key == "enter" { "Tree number" } else { stop })
      }
    }

    hold(once, if stop == "outside" { "escape" } else { key }, 0)
    hold(held, if stop == "outside" { "escape" } else { key }, 3)
    wait(100ms)
    expect (stop, state_of(held.tab, :mouse)) == (stop, state_of(once.tab, :mouse))
  }
}
