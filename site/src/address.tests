// Which tree an address opens.
import test_tabs
import ./helpers { laptop, sit_at }

with test_tabs

test "zeros before a tree's number name the same tree, with the same board" {
  birch = sit_at("birch-7", screen: laptop)
  birch.tap("C2")
  birch.go_to("birch-007")
  expect birch.tab.title() == "Birch no. 7 · Shelves Around the Trunk"
  expect birch.message() != "There's no such tree, so here's your last one."
  expect birch.is_marked("C2")
}
