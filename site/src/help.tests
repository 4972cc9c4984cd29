// The "How to play" dialog.
import test_tabs { css, role }
import ./helpers { birch_hint, first_birch, hold }

with test_tabs

test "Escape closes How to play and leaves a hint in sight, even if it's held" {
  birch = first_birch()
  birch.press("right h right")
  birch.tab.click("How to play")
  expect birch.tab.has_text(role(:dialog), "Put the hint away")
  hold(birch, "escape", each(0, 3))
  expect not birch.tab.is_visible(role(:dialog)) and birch.message() == birch_hint
  birch.tab.click("Do it")
  expect birch.tab.has_text(css(".table ul"), "The 0 at C4 spans C to D")
}
