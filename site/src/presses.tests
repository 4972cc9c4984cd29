// Double clicks, double taps and held keys, around the dialogs.
import test_tabs { css, wait }
import ./helpers { Pointer, birch_for, middle_of, press_twice }

with test_tabs

test "a double click on a begun tree in the book only closes the book" {
  set_time_limit(120s)
  birch = birch_for(:mouse, 1100, 750)
  tab = birch.tab
  birch.go_to("birch-7")
  for cell in ["C2", "A1", "B1"] { birch.tap(cell) }
  for button in ["Undo", "Field book"] { tab.click(button) }
  wait(1s)
  press_twice(tab, :mouse, middle_of(tab, "Birch no. 7, begun"), each(150ms, 400ms))
  expect not tab.is_visible(css("dialog")) and birch.marks() == "A1 C2"
  tab.click("Redo")
  expect birch.marks() == "A1 B1 C2"
}

test "a double click on a new tree opens it bare, and a click a second later counts" {
  set_time_limit(120s)
  birch = birch_for(:mouse, 1100, 750)
  tab = birch.tab
  tab.click("Field book")
  wait(1s)
  press_twice(tab, :mouse, middle_of(tab, "Birch no. 7, new"), each(150ms, 400ms))
  wait(1s)
  expect tab.address() == "/?tree=birch-7" and birch.marks() == "" and tab.is_disabled("Undo")
  tab.click("Field book")
  expect tab.is_visible("Birch no. 7, new")
  tab.press("escape")
  birch.tap("C2")
  expect birch.marks() == "C2"
}

test "a double press on either answer to Start over is one press" {
  set_time_limit(180s)
  (pointer, width, height) = each((Pointer.mouse, 1100, 750), (Pointer.finger, 390, 800))
  gap = each(150ms, 400ms)
  birch = birch_for(pointer, width, height)
  tab = birch.tab
  for cell in ["A3", "A4"] { birch.tap(cell) }
  for button in ["Undo", "Start over"] { tab.click(button) }
  wait(1s)
  press_twice(tab, pointer, middle_of(tab, "Keep my board"), gap)
  expect birch.marks() == "A3"
  tab.click("Redo")
  expect birch.marks() == "A3 A4"

  tab.click("Start over")
  wait(1s)
  press_twice(tab, pointer, middle_of(tab, "Clear the board"), gap)
  expect birch.marks() == ""
  tab.click("Undo")
  expect birch.marks() == "A3 A4"
}

test "with no dialog involved, both halves of a double press count" {
  set_time_limit(120s)
  pointer = each(Pointer.mouse, Pointer.finger)
  birch = birch_for(pointer, 1100, 750)
  tab = birch.tab
  for cell in ["A3", "A4", "B3"] { birch.tap(cell) }
  press_twice(tab, pointer, middle_of(tab, "Undo"), 150ms)
  expect birch.marks() == "A3"

  (box, (x, y)) = (tab.bounding_box(helpers.bark), birch.point("A4"))
  press_twice(tab, pointer, (box.x + x, box.y + y), 150ms)
  for marks in ["A3", "A3 A4", "A3"] {
    expect birch.marks() == marks
    tab.click("Undo")
  }
}
