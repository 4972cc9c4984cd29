import test_tabs { css, open_tab, role, wait }

with test_tabs

test "the page opens at the first lesson" {
  tab = open_tab("/")
  wait(100ms)
  expect tab.texts(css("h2")) == ["Lesson 1: Stretch a shelf"]
  expect tab.is_visible(role(:img, "The unrolled bark"))
}

test "an address names a tree, and one that names none gets the first lesson" {
  expect open_tab("/?tree=birch-7").texts(css("h2")) == ["Birch no. 7"]
  expect open_tab("/?tree=birch-0").texts(css("h2")) == ["Lesson 1: Stretch a shelf"]
}
