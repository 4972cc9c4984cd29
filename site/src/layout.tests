// Whether the page fits its window.
import test_tabs { css }
import ./helpers { sit_at }

with test_tabs

test "the largest tree and its tools are in sight on a short phone, upright or on its side" {
  set_time_limit(120s)
  tab = sit_at("oak-1", 12, 9).tab
  (width, height) = each((375, 553), (667, 375))
  tab.resize(width, height)
  for box in tab.bounding_boxes(css(".bark, .message, .tool")) {
    expect box.y + box.height <= F64(height)
  }
}
