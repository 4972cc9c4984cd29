// What a reload brings back, and what becomes of a save that fails or can't be read.
import random
import test_tabs { BrowserTab }
import ./helpers {
  first_birch, first_lesson, laptop, names_in_book, open_begun_list, saved_in, seam_lesson, sit_at,
  totals_lesson,
}
import ./play/saves

with test_tabs

const notice = "Your changes couldn't be saved on this device."

fn take_unsaved_hint(tab: BrowserTab) {
  tab.set_storage_full(true)
  tab.click("Hint")
  tab.set_storage_full(false)
  expect tab.is_visible(notice)
}

test "shelves and marks are still there after a visit to another tree, and after a reload" {
  lesson = seam_lesson()
  lesson.drag("B2", -2)
  lesson.tap("A1")
  lesson.tab.click("Previous tree")
  lesson.wait_for_puzzle()
  expect lesson.drawn() == ["...#..", "..#..#", ".#..#."]
  lesson.tab.click("Next tree")
  lesson.reload()
  expect lesson.drawn() == ["x#.#..", "##...#", "..#.#."]
}

test "the game can be played when nothing can be saved, or what's saved is nonsense" {
  lesson = first_lesson()
  lesson.tab.store(:local, "shelves", "nonsense")
  lesson.reload()
  lesson.tab.set_storage_full(true)
  lesson.drag("B1", 2)
  expect lesson.is_solved()
}

test "one value that can't be read empties the book without a notice, and the text is kept" {
  set_time_limit(120s)
  birch = sit_at("birch-1", screen: laptop)
  tab = birch.tab
  birch.solve_first_birch()
  saved = tab.stored(:local, "shelves") else panic("nothing was saved")
  spoiled = saved.replace(`"hints":0`, `"hints":-1`)
  expect spoiled != saved
  tab.store(:local, "shelves", spoiled, is_heard: false)
  birch.reload()
  expect not birch.is_solved() and tab.is_disabled("Start over") and tab.is_enabled("Hint")
  expect not tab.is_visible(notice) and not tab.is_visible("Dismiss")
  tab.click("Field book")
  expect tab.is_visible("Birch no. 1, new") and tab.is_visible("0 solved, 0 unaided")
  expect tab.stored(:local, "shelves.unread") == spoiled
}

test "moves that can't be saved still add up, and are saved once there's room" {
  lesson = seam_lesson()
  lesson.tab.set_storage_full(true)
  lesson.tap("A1")
  lesson.drag("D1", 1)
  lesson.tab.set_storage_full(false)
  lesson.tap("C1")
  lesson.tab.reload()
  expect lesson.drawn() == ["x#x##.", ".#....", "..#.#."]
}

test "a hint that couldn't be saved at the time still costs the unaided win" {
  lesson = first_lesson()
  lesson.tab.set_storage_full(true)
  lesson.tab.click("Hint")
  lesson.tab.set_storage_full(false)
  lesson.drag("B1", 2)
  lesson.tab.reload()
  expect lesson.badge() == "Solved"
}

test "once there's room, the next move is saved with an unsaved hint, and with another tab's mark" {
  set_time_limit(120s)
  birch = first_birch()
  tab = birch.tab
  take_unsaved_hint(tab)
  if each(true, false) { tab.click("Dismiss") }
  sit_at("birch-2").tap("A3")
  birch.drag("C1", -1)
  expect not tab.is_visible(notice)
  birch.grow(["..o=.o", "...==o", "..=o==", ".=o=.o"])
  birch.reload()
  expect birch.is_solved()
  tab.click("Field book")
  expect tab.is_visible("Birch no. 1, solved, 1 hint") and tab.is_visible("Birch no. 2, begun")
  birch.go_to("birch-2")
  expect birch.marks() == "A3"
}

test "if another tab has changed the same board, that one wins, and an unsaved hint still counts" {
  set_time_limit(120s)
  birch = first_birch()
  tab = birch.tab
  take_unsaved_hint(tab)
  tab.click("Dismiss")
  other = first_birch()
  other.tap("A3")
  other.tab.close()
  expect birch.is_marked("A3")
  birch.solve_first_birch()
  birch.reload()
  tab.click("Field book")
  expect tab.is_visible("Birch no. 1, solved, 1 hint")
}

test "another tab's first hint on a tree doesn't take away the moves that couldn't be saved" {
  set_time_limit(120s)
  (one, two) = (first_birch(), first_birch())
  one.tab.set_storage_full(true)
  one.tap("A3")
  one.tab.set_storage_full(false)
  two.tab.click("Hint")
  one.tap("A4")
  expect two.marks() == "A3 A4" and saved_in(two.tab).record_for("birch-1").hints == 1
  one.tab.click("Undo")
  one.tab.click("Undo")
  expect two.marks() == ""
}

test "a tab saves again after a failure, though it missed another's save or an emptied storage" {
  set_time_limit(120s)
  birch = first_birch()
  take_unsaved_hint(birch.tab)
  other = each(some(saves.text(solved: ["birch-2"])), some(Text("nonsense")), none)
  birch.tab.store(:local, "shelves", other, is_heard: false)
  birch.tap("A3")
  saved = saved_in(birch.tab)
  expect birch.marks() == "A3" and saved.record_for("birch-1").hints == 1
  expect saved.solved.has("birch-2") == (other?.contains("birch-2") == true)
  expect (birch.tab.stored(:local, "shelves.unread") == "nonsense") == (other == "nonsense")
}

test "a forgetting that couldn't be saved is saved at the next change of tree, with the rest" {
  set_time_limit(120s)
  birch = sit_at("birch-1", screen: laptop)
  tab = birch.tab
  birch.tap("A3")
  tab.click("Next tree")
  birch.wait_for_puzzle()
  tab.set_storage_full(true)
  birch.tap("A3")
  open_begun_list(tab)
  for button in ["Forget Birch no. 1", "Forget it", "Close"] { tab.click(button) }
  expect tab.is_visible(notice) and saved_in(tab).boards.get("birch-1")?.marks == [(2, 0)]

  tab.set_storage_full(false)
  sit_at("birch-3").tap("A3")
  tab.click("Next tree")
  expect not tab.is_visible(notice)
  birch.reload()
  tab.click("Field book")
  expect names_in_book(tab, ".trees")[..3]
    == ["Birch no. 1, new", "Birch no. 2, begun", "Birch no. 3, begun"]
}

test "an unaided win that couldn't be saved turns into Solved if another tab saves a hint first" {
  set_time_limit(120s)
  birch = sit_at("birch-1", screen: laptop)
  tab = birch.tab
  tab.set_storage_full(true)
  birch.solve_first_birch()
  expect birch.badge() == "Unaided"
  tab.set_storage_full(false)
  sit_at("birch-1", screen: laptop).tab.click("Hint")
  expect birch.badge() == "Solved"

  tab.click("Next tree")
  birch.go_to("birch-1")
  expect birch.is_solved()
  tab.click("Field book")
  expect tab.is_visible("Birch no. 1, solved, 1 hint")
}

// Two lessons that are next to each other, with the cells that their answers leave bare.
data Lesson { id: Text, answer: List<Text>, bare_cells: Text }

const lessons = [
  Lesson {
    id: "hazel-3",
    answer: ["...o==", ".=o=.o", ".o.=o."],
    bare_cells: "A1 A2 A3 B1 C1 C3 E2 F3",
  },
  Lesson {
    id: "hazel-4",
    answer: [".o.o==", "=o...=", "..o.o."],
    bare_cells: "A1 A3 B3 C1 C2 D2 D3 E2",
  },
]

data Layout { marks: Size = 0, is_grown: Bool = false }

// What's saved of a tree, or what a tab has done there and not yet saved.
data Work { layout: Layout? = none, hints: Int = 0, is_won: Bool = false }

// A plain model of a save. It adds all that the tab has done, and a board that it has changed wins
// over the other tab's unsaved one. A won tree's record stands.
fn save_work(edit saved: Work, edit own: Work, edit others: Work) {
  if own.layout is not none and own.layout != saved.layout {
    saved.layout = own.layout
    others.layout = none
  }

  if not saved.is_won {
    saved = Work { ..saved, hints: saved.hints + own.hints, is_won: own.is_won }
  }

  own = Work {}
}

fn work_in(tab: BrowserTab, id: Str) -> Work {
  stored = saved_in(tab)
  Work {
    layout: stored.boards.get(id).map(board => Layout {
      marks: board.marks.size,
      is_grown: board.reaches.any(reach => reach > 0),
    }),
    hints: stored.record_for(id).hints,
    is_won: stored.solved.has(id),
  }
}

test "whatever two tabs do as the storage fills and empties, each move with room saves it all" {
  set_time_limit(300s)
  var rng = random.new(each(0..4))
  sittings = [totals_lesson(), totals_lesson()]
  var saved = [Work {}, Work {}], pending = [[Work {}, Work {}], [Work {}, Work {}]]
  var open = [0, 0], cells_used = [0, 0]
  for turn in 0..16 {
    // At the end, each tab has a turn with room.
    (who, is_full) = if turn >= 14 { (turn - 14, false) } else { (rng.below(2), rng.chance(0.6)) }
    (sitting, tree) = (sittings[who], open[who])
    sitting.tab.set_storage_full(is_full)
    var work = pending[who][tree]
    layout = work.layout else saved[tree].layout else Layout {}
    cell = lessons[tree].bare_cells.words().list().get(cells_used[tree])
    if layout.is_grown or cell is none or rng.chance(0.2) {
      sitting.tab.click(if tree == 0 { "Next tree" } else { "Previous tree" })
      sitting.wait_for_puzzle()
      open[who] = 1 - tree
    } else if turn >= 5 and rng.chance(0.3) {
      sitting.grow(lessons[tree].answer.map(row => row[..]))
      work = Work { ..work, layout: Layout { ..layout, is_grown: true }, is_won: true }
    } else if cell is some(name) {
      // No cell is marked twice, so no hint is on the board of an earlier one.
      sitting.tap(name)
      cells_used[tree] += 1
      work.layout = Layout { ..layout, marks: layout.marks + 1 }
      if rng.chance(0.5) {
        sitting.tab.press("h")
        if not work.is_won { work.hints += 1 }
      }
    }

    pending[who][tree] = work
    if not is_full {
      for i in 0..2 {
        var own = pending[who][i], others = pending[1 - who][i]
        save_work(edit saved[i], edit own, edit others)
        pending[who][i] = own
        pending[1 - who][i] = others
      }

      expect not sitting.tab.is_visible(notice)
    }

    expect lessons.map(lesson => work_in(sitting.tab, lesson.id)) == saved
  }
}
