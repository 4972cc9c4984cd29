// Playing by the keys.
import test_tabs { css }
import ./helpers { bark, first_birch, first_lesson, laptop, seam_lesson, sit_at, totals_lesson }
import ./toolbar { commands }

with test_tabs

test "a puzzle can be solved by the keys alone" {
  lesson = seam_lesson()
  lesson.tab.focus(bark)
  for key in ["right", "space", "down", "right", "shift+left", "shift+left", "shift+left"] {
    lesson.tab.press(key)
  }

  expect lesson.drawn() == ["x#.#..", "##..##", "..#.#."]
  for key in ["shift+right", "up", "left", "left", "shift+right"] { lesson.tab.press(key) }
  expect lesson.message() == "The 2 at D1 spans D to E, and shelters 1 shelf."
  lesson.tab.press("shift+right")
  expect lesson.is_solved()
}

test "a solved puzzle isn't spoiled by the keys" {
  lesson = first_lesson()
  lesson.drag("B1", 2)
  lesson.tab.focus(bark)
  for key in ["shift+left", "h", "h", "down", "left", "space"] { lesson.tab.press(key) }
  expect lesson.drawn() == [".###.#", ".#.#.#"] and lesson.is_solved()

  // A solved board hides its marks, so it takes Undo to show that none was made.
  lesson.tab.click("Undo")
  expect lesson.drawn() == [".#...#", ".#.#.#"]
}

test "Space on a shelf and a stretch on open bark make no move" {
  birch = sit_at("birch-1", screen: laptop)
  tab = birch.tab
  birch.press("right up left")
  expect birch.message() == "The 1 at F1 shelters 1 shelf."
  birch.press("space left")
  expect birch.message() == "E1 is open bark."
  birch.press("shift+left shift+right")
  expect birch.message() == "E1 is open bark."
  expect ["Undo", "Redo", "Start over"].all(tool => tab.is_disabled(tool))
  tab.click("Field book")
  expect tab.is_visible("Birch no. 1, new")
}

const no_room = "There's no more room. Shelves in a row never touch, and none can ring the trunk."

test "the keys stop a shelf at its neighbor, and the page says why until the cursor moves" {
  birch = first_birch()
  birch.press("right right right shift+right shift+right")
  expect birch.message() == no_room
  birch.press("left")
  expect birch.message() == "The 3 at C1 spans C to D, and shelters 2 shelves."
  birch.tab.click("Undo")
  expect birch.tab.is_disabled("Undo") and birch.tab.is_disabled("Start over")
}

test "a refused stretch puts a hint away, and leaves what's saved and the steps to redo" {
  birch = first_birch()
  birch.press("right space right right shift+right down space ctrl+z up h")
  saved = birch.tab.stored(:local, "shelves")
  expect birch.tab.is_visible("Do it")
  birch.press("shift+right")
  expect birch.spoken() == [no_room] and birch.tab.is_visible("Hint")
  expect birch.tab.stored(:local, "shelves") == saved and birch.tab.is_enabled("Redo")

  // Neither of these moves the cursor, but Redo changes the board.
  birch.press("up a")
  expect birch.message() == no_room
  birch.tab.click("Redo")
  expect birch.message() == "The 3 at C1 spans C to D, and shelters 2 shelves."
}

test "the reason for a refused stretch goes when another tab changes the board" {
  set_time_limit(120s)
  (one, two) = (first_birch(), first_birch())
  one.press("right right right shift+right shift+right")
  expect one.message() == no_room
  two.tap("A3")
  expect one.message() == "The 3 at C1 spans C to D, and shelters 2 shelves."
}

test "no key makes a move by repeating, unless it's with Shift or Ctrl" {
  set_time_limit(120s)
  lesson = totals_lesson()
  shortcuts = commands.map(command => command.keys).filter(keys => keys.size == 1)
  for key in shortcuts + ["space", "enter"] {
    lesson.point_at("A1")
    lesson.tab.focus(if key == "enter" { css(".tool:last-child") } else { bark })
    lesson.tab.key_down(key)
    saved = lesson.tab.stored(:local, "shelves")
    for _ in 0..3 {
      lesson.tab.key_repeat(key)
      expect saved is not none and lesson.tab.stored(:local, "shelves") == saved
    }

    lesson.tab.key_up(key)
  }
}

test "Tab reaches every canvas and every button that a pointer can use" {
  set_time_limit(120s)
  lesson = seam_lesson()
  lesson.tap("A1")

  // The woods' tabs are one stop between them, and the arrows go on from there.
  controls = ":is(canvas, button:enabled):not([aria-selected=false])"
  var reached = Set<Text>()
  for _ in 0..2 * lesson.tab.count(css(controls)) {
    lesson.tab.press("tab")
    if lesson.tab.count(css("{controls}:focus")) == 1 {
      reached.add(lesson.tab.name_of(css(":focus")))
    }
  }

  expect reached.size == lesson.tab.count(css(controls))
}
