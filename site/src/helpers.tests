// What the page tests share. They work out where things are on the canvas for themselves.
import test_tabs { BrowserTab, TestColor, css, open_blank_tab, wait }
import ./play/progress { Progress }
import ./play/saves
import ./rules/sketch

pub const bark = css(".bark")

pub type Pointer = mouse | finger

// A window's width and height, in pixels.
pub type Screen = (Int, Int)

pub const laptop: Screen = (1100, 750)

// A tab that's showing the page.
pub data Sitting { tab: BrowserTab }

// Opens a tree such as "birch-2" in a new tab, with slow frames, and waits for its puzzle. Tabs of
// the same browser share their storage, where `saved` is put before the page loads.
pub fn sit_at(
  tree: Str,
  pointer: Pointer = :mouse,
  screen: Screen? = none,
  browser: Str = "tab",
  zone: Str? = none,
  saved: Str? = none,
) -> Sitting {
  tab = open_blank_tab(browser: browser)
  if pointer == :finger { tab.add_touch_screen() }
  if screen is some((width, height)) { tab.resize(width, height) }
  if zone is some(name) { tab.set_time_zone(name) }
  if saved is not none { tab.store(:local, "shelves", saved) }
  tab.set_frame_rate(10)
  sitting = Sitting { tab }
  sitting.go_to(tree)
  sitting
}

// This is long enough for the puzzle to be painted too.
pub fn Sitting.wait_for_puzzle(self) {
  wait(200ms)
  expect @tab.count(bark) == 1
}

// Loads the page again at another tree.
pub fn Sitting.go_to(self, tree: Str) {
  @tab.visit("/?tree={tree}")
  @wait_for_puzzle()
}

pub fn Sitting.reload(self) {
  @tab.reload()
  @wait_for_puzzle()
}

fn Sitting.tree(self) -> Text { @tab.address().replace("/?tree=", "") }

// How many columns and rows the open tree has.
pub fn Sitting.size(self) -> (Int, Int) {
  match @tree().split('-').list() {
    ["hazel", "1"] => (6, 2)
    ["hazel", "2"] => (5, 3)
    ["hazel", _] => (6, 3)
    ["birch", _] => (6, 4)
    ["beech", _] => (8, 6)
    ["pine", _] => (10, 7)
    ["oak", _] => (12, 9)
    else => panic("{@tree()} isn't a tree")
  }
}

// The answer is `.o==.o` over `.o.o.o`.
pub fn first_lesson() -> Sitting { sit_at("hazel-1") }

// The answer is `...o==`, `.=o=.o` and `.o.=o.`, and columns A and C have totals of 0 and 1.
pub fn totals_lesson() -> Sitting { sit_at("hazel-3") }

// The answer is `.o.o==`, `=o...=` and `..o.o.`.
pub fn seam_lesson() -> Sitting { sit_at("hazel-4") }

// The answer is `.=o=.o`, `...==o`, `..=o==` and `.=o=.o`, and columns A and D have totals of 0
// and 4.
pub fn first_birch() -> Sitting { sit_at("birch-1") }

// What the first birch's first hint says.
pub const birch_hint =
  "The 0 at C4 has to reach right to D4. Otherwise column D couldn't have 4 shelves."

// A point of a cell such as "B1", given in cells from its top left corner.
pub fn Sitting.point(self, cell: Str, across: F64 = 0.5, down: F64 = 0.5) -> (F64, F64) {
  (box, (girth, height)) = (@tab.bounding_box(bark), @size())
  (column, row) = (F64(cell[0] - 'A'), F64(cell[1] - '1'))
  (
    (0.95 + column + across) * box.width / (F64(girth) + 1.5),
    (0.45 + row + down) * box.height / (F64(height) + 1.3),
  )
}

pub fn Sitting.point_at(self, cell: Str, across: F64 = 0.5) {
  (x, y) = @point(cell, across: across)
  @tab.point_at(bark, x, y)
}

// Drags from a cell by some number of columns, and lets go.
pub fn Sitting.drag(self, cell: Str, columns: Int) {
  @point_at(cell)
  @tab.pointer_down()
  @point_at(cell, across: 0.5 + F64(columns))
  @tab.pointer_up()
}

// Pulls each bud out to its width in a sketch. It goes a cell at a time, so that the pointer stays
// in the window when a shelf crosses the seam.
pub fn Sitting.grow(self, rows: [Str]) {
  (girth, _) = @size()
  for shelf in sketch.read(rows).shelves {
    for (reach, direction) in [(shelf.left, -1), (shelf.right, 1)] {
      for step in 0..reach {
        column = (shelf.root.column + step * direction).floor_mod(girth)
        @drag("{Char(u8('A' + column))}{shelf.root.row + 1}", direction)
      }
    }
  }
}

pub fn Sitting.tap(self, cell: Str) { @drag(cell, 0) }

pub fn Sitting.color(self, cell: Str, across: F64 = 0.5, down: F64 = 0.5) -> TestColor {
  (x, y) = @point(cell, across: across, down: down)
  @tab.color_at(bark, x, y)
}

// Reads a lesson's canvas back, with `#` for a shelf, `x` for a mark and `.` for bare bark.
pub fn Sitting.drawn(self) -> List<Text> {
  wait(500ms)
  (girth, height) = @size()
  List.filled_by(
    height,
    row => List
      .filled_by(girth, column => {
        cell = "{Char(u8('A' + column))}{row + 1}"
        middle = @color(cell)
        is_moss = middle.g > 190 and middle.g > middle.r + 25
        if @color(cell, down: 0.76).r > 190 { "#" } else if is_moss { "x" } else { "." }
      })
      .join(""),
  )
}

pub fn Sitting.is_solved(self) -> Bool {
  @tab.has_text(css("main"), "Every shelf has found its width.")
}

pub fn Sitting.message(self) -> Text { @tab.texts(css(".message p")).join("") }

// Points at a cell of bark, and reads what the page says of it.
pub fn Sitting.is_marked(self, cell: Str) -> Bool {
  @point_at(cell)
  expect @message().starts_with("{cell} is ")
  @message().starts_with("{cell} is marked as bare.")
}

// The lines that a screen reader reads out when they change.
pub fn Sitting.spoken(self) -> List<Text> {
  @tab.texts(css(".page :is([role=status], [aria-live])")).filter(line => not line.is_empty())
}

// Presses keys on the bark, such as "right shift+left". The first arrow puts the cursor on A1.
pub fn Sitting.press(self, keys: Str) {
  for key in keys.words() { @tab.press_in(bark, key) }
}

// Holds a key down until it has repeated this many times.
pub fn hold(sitting: Sitting, key: Str, repeats: Int) {
  sitting.tab.key_down(key)
  for _ in 0..repeats { sitting.tab.key_repeat(key) }
  sitting.tab.key_up(key)
}

pub fn Sitting.solve_first_birch(self) { @grow([".=o=.o", "...==o", "..=o==", ".=o=.o"]) }

pub fn Sitting.solve_by_hints(self) {
  while not @is_solved() { @tab.press("h") }
}

pub fn Sitting.start_over(self) {
  for button in ["Start over", "Clear the board"] { @tab.click(button) }
}

pub fn Sitting.badge(self) -> Text { @tab.texts(css("h2 .badge")).join("") }

// The book's tab for a wood, or for the Begun list.
pub fn chapter(title: Str) -> Text { css(".book [role=tab]", text: title) }

pub const begun_tab = chapter("Begun")

// The line in the book that counts a chapter's trees.
pub const counts = css(".book .counts")

// What a screen reader calls each tree in one of the book's lists, such as ".trees".
pub fn names_in_book(tab: BrowserTab, list: Str) -> List<Text> {
  List.filled_by(
    tab.count(css("{list} li")),
    i => tab.name_of(css("{list} li:nth-child({i + 1}) .entry")),
  )
}

pub fn open_begun_list(tab: BrowserTab) {
  for button in ["Field book", begun_tab] { tab.click(button) }
}

// In pixels, from the window's top left corner.
pub type Place = (F64, F64)

pub fn middle_of(tab: BrowserTab, target: Str) -> Place {
  box = tab.bounding_box(target)
  (box.x + box.width / 2.0, box.y + box.height / 2.0)
}

// The topmost dialog, or else the page, with a place as it's measured from that one's corner.
fn in_front(tab: BrowserTab, place: Place) -> (Text, F64, F64) {
  dialog = css("dialog:not(:has(dialog))")
  target = if tab.count(dialog) == 0 { css("html") } else { dialog }
  box = tab.bounding_box(target)
  (target, place.0 - box.x, place.1 - box.y)
}

// Presses whatever is at a place, and may slide by some pixels before letting go.
pub fn press_at(tab: BrowserTab, pointer: Pointer, place: Place, slide: Place? = none) {
  (target, x, y) = in_front(tab, place)
  if pointer == :mouse {
    tab.point_at(target, x, y)
    tab.pointer_down()
    if slide is some(by) { tab.point_at(target, x + by.0, y + by.1) }
    tab.pointer_up()
  } else {
    tab.finger_down(target, x, y)
    if slide is some(by) { tab.finger_move(target, x + by.0, y + by.1) }
    tab.finger_up()
  }
}

pub fn press_twice(tab: BrowserTab, pointer: Pointer, place: Place, gap: Duration) {
  press_at(tab, pointer, place)
  wait(gap)
  press_at(tab, pointer, place)
}

pub fn saved_in(tab: BrowserTab) -> Progress {
  saves.progress_in(tab.stored(:local, "shelves") else saves.text())
}

// The open tree's saved marks, such as "A1 C2". A claim in game.stet ties them to the screen.
pub fn Sitting.marks(self) -> Text {
  marks = saved_in(@tab).boards.get(@tree())?.marks else []
  marks.map(((row, column)) => "{Char(u8('A' + column))}{row + 1}").sorted().join(" ")
}
