// Which tree an address opens.
import test_tabs { css, open_tab }
import ./helpers { bark, first_birch, laptop, sit_at }
import ./pins { Pin }
import ./play/saves
import ./rules/shelf { Cell }
import ./rules/sketch

with test_tabs

const no_such_tree = "There's no such tree, so here's your last one."

test "an address names a tree, and a newcomer whose address names none gets the first lesson" {
  expect open_tab("/?tree=birch-7").texts(css("h2")) == ["Birch no. 7"]
  expect open_tab("/?tree=birch-0").texts(css("h2")) == ["Birch no. 7"]
  newcomer = open_tab("/?tree=birch-0", browser: "other")
  expect newcomer.texts(css("h2")) == ["Lesson 1: Stretch a shelf"]
}

test "zeros before a tree's number name the same tree, with the same board" {
  birch = sit_at("birch-7", screen: laptop)
  birch.tap("C2")
  birch.go_to("birch-007")
  expect birch.tab.title() == "Birch no. 7 · Shelves Around the Trunk"
  expect birch.message() != no_such_tree
  expect birch.is_marked("C2")
}

test "a bad address opens the last tree and says so, and one that names none says nothing" {
  set_time_limit(120s)
  birch = sit_at("birch-2")
  for query in ["?tree=oak-10000", "?tree=elm-3", "?tree=", "", "?from=oak-3", "?tree=birch-2"] {
    birch.tab.visit("/{query}")
    birch.wait_for_puzzle()
    expect birch.tab.texts(css("h2")) == ["Birch no. 2"] and birch.tab.address() == "/?tree=birch-2"
    expect (birch.message() == no_such_tree)
      == ["?tree=oak-10000", "?tree=elm-3", "?tree="].has(query)
  }

  birch.go_to("today")
  expect birch.message().starts_with("Drag a shelf")
}

test "a bad address is spoken of until the player uses the bark or a tool, or changes tree" {
  set_time_limit(180s)
  birch = first_birch()
  tab = birch.tab
  birch.go_to("elm-3")
  birch.point_at("B2")
  for button in ["Field book", "Birch no. 1, new", "How to play", "Close"] { tab.click(button) }
  for key in ["escape", "ctrl+z"] { tab.press(key) }
  expect birch.message() == no_such_tree
  match each("tap", "arrow", "key", "tool", "tree") {
    "tap" => birch.tap("C1")
    "arrow" => tab.press_in(bark, "right")
    "key" => tab.press("h")
    "tool" => tab.click("Roll left")
    else => {
      tab.click("Next tree")
      expect birch.message() != no_such_tree
      tab.back()
    }
  }

  birch.wait_for_puzzle()
  expect not ["", no_such_tree].has(birch.message())
}

// What the page first saved for a solved tree: each shelf's left and right reach, in the pin's
// order.
fn saved_answer(pin: Pin) -> Text {
  shelves = sketch.read(pin.answer.map(row => row[..])).shelves
  reaches = pin.numbers.words().list().flat_map(name => {
    root = Cell { row: name[2] - '1', column: name[1] - 'A' }
    shelf = shelves.first_where(it => it.root == root) else panic("{name} isn't a root")
    [Int(shelf.left), Int(shelf.right)]
  })

  saves.text(boards: [saves.board(pin.id, reaches)])
}

// The page runs the setter as Wasm, and the rest as JavaScript, which no other pin's test does.
test "a link opens the clues that it always has, and a board that was saved for it still fits" {
  set_time_limit(120s)
  pin = pins.all[each(0..pins.all.size)]
  sitting = sit_at(pin.id)
  var numbers = List<Text>(), totals = List.filled(pin.totals.size, Text("."))
  for line in sitting.tab.texts(css(".table li")) {
    match line.words().list() {
      ["The", number, "at", root, ..] => numbers.push("{number}{root}")
      ["Column", letter, "needs", total, ..] => totals[letter[0] - 'A'] = total
      else => panic("it isn't a clue: {line}")
    }
  }

  expect numbers.sorted() == pin.numbers.words().list().map(name => Text(name)).sorted()
  expect totals.join("") == pin.totals and not sitting.is_solved()

  sitting.tab.store(:local, "shelves", saved_answer(pin))
  expect sitting.is_solved()
}
