// Whether the page fits its window.
import random
import test_tabs { BoundingBox, BrowserTab, css, wait }
import ./helpers { Pointer, Screen, Sitting, bark, begun_tab, open_begun_list, sit_at }
import ./play/saves

with test_tabs

test "the largest tree fits a phone, with the trunk and every button in view" {
  set_time_limit(120s)
  tab = sit_at("oak-1").tab
  tab.resize(360, 700)
  wait(200ms)
  expect not tab.overflows_horizontally(css("html"))
  for box in tab.bounding_boxes(css("canvas, .tool")) {
    expect box.x >= 0.0 and box.x + box.width <= 360.0 and box.y + box.height <= 700.0
  }

  expect tab.bounding_box(css(".bark")).width > 330.0
}

test "the largest tree and its tools are in sight on a short phone, upright or on its side" {
  set_time_limit(120s)
  tab = sit_at("oak-1").tab
  (width, height) = each((375, 553), (667, 375))
  tab.resize(width, height)
  for box in tab.bounding_boxes(css(".bark, .message, .tool")) {
    expect box.y + box.height <= F64(height)
  }
}

fn is_inside(box: BoundingBox, screen: Screen) -> Bool {
  box.x >= 0.0
    and box.y >= 0.0
    and box.x + box.width <= F64(screen.0)
    and box.y + box.height <= F64(screen.1)
}

// Nothing scrolls, overlaps, is cut off or is too small to press. Returns where the bark is.
fn expect_fit(sitting: Sitting, screen: Screen) -> BoundingBox {
  tab = sitting.tab
  expect is_inside(tab.bounding_box(css(".page")), screen)
  expect not tab.overflows_horizontally(css("html, h1, h2, button, [role=tablist], .message"))
  parts = tab.bounding_boxes(css("h1, h2, canvas, button, .advice, .message p"))
  for i, part in parts {
    expect is_inside(part, screen) and not parts[..i].any(other => other.overlaps(part))
  }

  expect tab.bounding_boxes(css(".tool")).all(tool => tool.height >= 44.0)
  (trunk, box) = (tab.bounding_box(css(".trunk")), tab.bounding_box(bark))
  expect trunk.width >= 60.0 and trunk.height >= 60.0
  (girth, height) = sitting.size()
  expect box.width / (F64(girth) + 1.5) >= 24.0
  expect box.height / (F64(height) + 1.3) >= 24.0
  box
}

test "a tree fits a short screen all the way to its end, and its bark stays where it began" {
  set_time_limit(300s)
  tree = each("hazel-4", "birch-1", "oak-1")
  screen = each((360, 550), (375, 553), (660, 370), (844, 390), (1280, 560))
  sitting = sit_at(tree)
  sitting.tab.resize(screen.0, screen.1)
  began = expect_fit(sitting, screen)
  while not sitting.is_solved() {
    sitting.tab.press("h")
    expect expect_fit(sitting, screen) == began
  }

  expect sitting.tab.is_visible("On to the next")

  // Something unseen could still make the page longer.
  sitting.tab.scroll_by(css(".message"), 500.0, 500.0)
  expect sitting.tab.bounding_box(bark) == began
}

// The least windows that have to fit, those on each side of a change of layout, and some at random.
fn screens() -> List<Screen> {
  var all = List<Screen>(), rng = random.new(1)
  for width in [360, 659, 660, 704, 705, 1056, 1057, 1201] {
    for height in [370, 550, 607, 608, 655, 656, 800, 1200] { all.push((width, height)) }
  }

  for _ in 0..30 { all.push((360 + rng.below(1000), 370 + rng.below(500))) }
  all.filter(((width, height)) => width >= 660 or height >= 550)
}

// A finger gets larger buttons and larger words than a mouse does.
fn each_pointer() -> Pointer { each(Pointer.mouse, Pointer.finger) }

fn bark_on_each_screen(sitting: Sitting) -> List<BoundingBox> {
  screens().map(screen => {
    sitting.tab.resize(screen.0, screen.1)
    expect_fit(sitting, screen)
  })
}

test "the largest tree fits any window that's large enough, however many trees are solved" {
  set_time_limit(300s)
  oak = sit_at("oak-9999", pointer: each_pointer())
  solved = ["birch", "beech", "pine", "oak"].flat_map(
    wood => List.filled_by(100, i => "{wood}-{9999 - i}")
  )
  oak.tab.store(:local, "shelves", saves.text(solved: ["hazel-1"] + solved))
  expect oak.tab.is_visible("Solved")
  _ = bark_on_each_screen(oak)
}

test "the longest kind of hint fits any window that's large enough, and doesn't move the bark" {
  set_time_limit(300s)
  birch = sit_at("birch-6", pointer: each_pointer())
  began = bark_on_each_screen(birch)
  for _ in 0..11 { birch.tab.press("h") }
  expect birch.message()
    == "E3 is bare. If the 2 at C3 reached left to there, the 2 at F2 couldn't shelter 2 shelves. If the 2 at C3 reached right to there, the 3 at D1 couldn't shelter 3 shelves."
  expect bark_on_each_screen(birch) == began
}

test "the lessons with the longest advice and the longest title fit, before and after a win" {
  set_time_limit(300s)
  lesson = sit_at(each("hazel-2", "hazel-4"), pointer: each_pointer())
  began = bark_on_each_screen(lesson)
  while not lesson.is_solved() { lesson.tab.press("h") }
  expect bark_on_each_screen(lesson) == began
}

test "the badge of an unaided win and the word of a bad address leave the bark where it was" {
  set_time_limit(300s)
  lesson = sit_at("hazel-4", pointer: each_pointer())
  began = bark_on_each_screen(lesson)
  lesson.tab.resize(1280, 800)
  lesson.grow([".o.o==", "=o...=", "..o.o."])
  lesson.go_to("elm-3")
  expect lesson.badge() == "Unaided" and lesson.message().starts_with("There's no such tree")
  expect bark_on_each_screen(lesson) == began
}

test "a desktop's window keeps the trunk and the bark where they've always been" {
  tab = sit_at("hazel-4").tab
  boxes = tab.bounding_boxes(css("canvas, .message"))
  expect boxes.map(box => [box.x, box.y, box.width, box.height].map(it => it.to_fixed(0)).join(" "))
    == ["0 0 427 800", "463 224 780 447", "459 692 789 60"]
}

fn expect_book_fit(tab: BrowserTab, screen: Screen) {
  tab.resize(screen.0, screen.1)
  book = tab.bounding_box(css(".book"))
  expect is_inside(book, screen)
  expect not tab.overflows_horizontally(css("html, .book, .book :is(div, ul, button)"))
  parts = tab.bounding_boxes(css(".book :is(h2, h3, p, label, button, select, input)"))
  for i, part in parts {
    expect book.x <= part.x and part.x + part.width <= book.x + book.width
    expect not parts[..i].any(other => other.overlaps(part))
  }
}

test "every part of the book can be reached in any window, with no sideways scrolling" {
  set_time_limit(300s)
  tab = sit_at("birch-9990", pointer: each_pointer()).tab
  records = [
    saves.record("hazel-4", hints: 12),
    saves.record("birch-9998"),
    saves.record("birch-9999", hints: 188),
  ]
  tab.store(:local, "shelves", saves.text(solved: ["birch-9998", "birch-9999"], records: records))
  for button in ["Field book", "Open"] { tab.click(button) }
  expect tab.is_visible("Birch has trees 1 to 9999.")
  for screen in screens() { expect_book_fit(tab, screen) }
  for (width, height) in [(360, 550), (660, 370)] {
    tab.resize(width, height)
    tab.scroll_by(css(".book"), 0.0, 2000.0)
    expect is_inside(tab.bounding_box("Birch no. 9999, solved, 188 hints"), (width, height))
    tab.scroll_by(css(".book"), 0.0, -2000.0)
    expect is_inside(tab.bounding_box("Close"), (width, height))
  }

  tab.click(begun_tab)
  expect tab.is_visible("Lesson 4: Around the back, begun, 12 hints")
  for screen in [(360, 550), (660, 370), (760, 600), (1280, 800)] { expect_book_fit(tab, screen) }
}

test "the Forget buttons and their question fit, and are large enough for a finger" {
  set_time_limit(300s)
  sitting = sit_at("hazel-4", pointer: each_pointer())
  tab = sitting.tab
  sitting.tap("A1")
  tab.click("Hint")
  sitting.go_to("oak-9999")
  sitting.tap("C1")
  open_begun_list(tab)
  for screen in [(360, 550), (660, 370), (760, 600), (1280, 800)] {
    expect_book_fit(tab, screen)
    tab.scroll_by(css(".book"), 0.0, 2000.0)
    rows = tab.bounding_boxes(css(".begun button"))
    expect rows.size == 4 and rows.all(box => is_inside(box, screen))

    tab.click("Forget Lesson 4: Around the back")
    wait(500ms)
    expect not tab.overflows_horizontally(css("html, .book, .question"))
    parts = tab.bounding_boxes(css(".question :is(h2, p, button)"))
    for i, part in parts {
      expect is_inside(part, screen) and not parts[..i].any(other => other.overlaps(part))
    }

    buttons = tab.bounding_boxes(css(".forget, .question button"))
    expect buttons.size == 4 and buttons.all(box => box.width >= 44.0 and box.height >= 44.0)
    tab.click("Keep it")
  }
}

// The list only scrolls up and down, so what's clear of a button sideways is clear wherever it's
// scrolled. The margin is for a finger, whose tap a browser moves to a button that's close by.
test "in any window, Keep it and Forget it are well to one side of every Forget button" {
  set_time_limit(300s)
  tab = sit_at("birch-1", pointer: each_pointer()).tab

  // The long list has a scroll bar, and the long question has the most lines.
  (birches, title) = each((1, "Birch no. 1"), (40, "Lesson 4: Around the back"))
  boards = List.filled_by(birches, i => saves.board("birch-{i + 1}", [0, 1]))
  records = [saves.record("birch-1"), saves.record("hazel-4", hints: 1)]
  tab.store(:local, "shelves", saves.text(boards: boards, records: records))
  open_begun_list(tab)
  tab.click("Forget {title}")
  wait(500ms)
  for screen in screens() + List.filled_by(30, i => (360 + 20 * i, 550)) {
    tab.resize(screen.0, screen.1)
    buttons = tab.bounding_boxes(css(".forget"))
    for answer in tab.bounding_boxes(css(".question button")) {
      expect buttons.all(
        button => answer.x + answer.width + 20.0 <= button.x
          or button.x + button.width + 20.0 <= answer.x
      )
    }
  }
}

test "the question of starting over fits, and a second tap on the tool can't answer yes" {
  set_time_limit(300s)
  lesson = sit_at("hazel-4", pointer: each_pointer())
  lesson.tap("A1")
  tool = css(".tool", text: "Start over")
  lesson.tab.click(tool)
  for screen in screens() {
    lesson.tab.resize(screen.0, screen.1)
    expect lesson.tab.bounding_boxes(css("dialog, dialog *")).all(box => is_inside(box, screen))
    expect not lesson.tab.bounding_box("Clear the board").overlaps(lesson.tab.bounding_box(tool))
  }
}
