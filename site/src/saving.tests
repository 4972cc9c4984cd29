// Saving again after a save has failed.
import test_tabs { BrowserTab, wait }
import ./helpers { first_birch, sit_at }

with test_tabs

const notice = "Your changes couldn't be saved on this device."

fn take_unsaved_hint(tab: BrowserTab) {
  tab.set_storage_full(true)
  tab.click("Hint")
  tab.set_storage_full(false)
  expect tab.is_visible(notice)
}

fn reload(tab: BrowserTab) {
  tab.reload()
  wait(200ms)
}

test "once there's room, the next move is saved with the hint, and with another tab's mark" {
  set_time_limit(120s)
  birch = first_birch()
  tab = birch.tab
  take_unsaved_hint(tab)
  if each(true, false) { tab.click("Dismiss") }
  sit_at("birch-2", 6, 4).tap("A3")
  birch.drag("C1", -1)
  expect not tab.is_visible(notice)
  birch.grow(["..o=.o", "...==o", "..=o==", ".=o=.o"])
  reload(tab)
  expect birch.is_solved()
  tab.click("Field book")
  expect tab.is_visible("Birch no. 1, solved, 1 hint") and tab.is_visible("Birch no. 2, begun")
  birch.go_to("birch-2")
  expect birch.marks() == "A3"
}

test "if another tab has changed the same board, that one wins, and the hint still counts" {
  set_time_limit(120s)
  birch = first_birch()
  tab = birch.tab
  take_unsaved_hint(tab)
  tab.click("Dismiss")
  other = first_birch()
  other.tap("A3")
  other.tab.close()
  birch.point_at("A3")
  expect birch.message().starts_with("A3 is marked as bare.")
  birch.solve_first_birch()
  reload(tab)
  tab.click("Field book")
  expect tab.is_visible("Birch no. 1, solved, 1 hint")
}
