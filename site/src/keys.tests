// Playing by the keys.
import test_tabs
import ./helpers { laptop, sit_at }

with test_tabs

test "Space on a shelf and a stretch on open bark make no move" {
  birch = sit_at("birch-1", screen: laptop)
  tab = birch.tab
  birch.press("right up left")
  expect birch.message() == "The 1 at F1 shelters 1 shelf."
  birch.press("space left")
  expect birch.message() == "E1 is open bark."
  birch.press("shift+left shift+right")
  expect birch.message() == "E1 is open bark."
  expect ["Undo", "Redo", "Start over"].all(tool => tab.is_disabled(tool))
  tab.click("Field book")
  expect tab.is_visible("Birch no. 1, new")
}
