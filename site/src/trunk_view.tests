import test_tabs { css, wait }
import ./helpers { Sitting, first_birch, first_lesson, sit_at }

with test_tabs

const trunk = css(".trunk")

// Which of the first lesson's two rows have a shelf down the middle of the trunk.
fn rows_facing_us(lesson: Sitting) -> List<Bool> {
  box = lesson.tab.bounding_box(trunk)
  [0.43 - 0.075, 0.43 + 0.075].map(level => {
    lesson.tab.color_at(trunk, box.width / 2.0, box.height * level + 36.0).r > 150
  })
}

test "the trunk turns to the shelf that's being stretched, and shows it grow" {
  lesson = first_lesson()
  lesson.point_at("B1")
  lesson.tab.pointer_down()
  wait(2s)
  expect rows_facing_us(lesson) == [true, true]

  // The top row's other shelf is two columns to the left, and peeps round that side alone.
  box = lesson.tab.bounding_box(trunk)
  peeps = [-135.0, 135.0].map(
    x => lesson.tab.color_at(trunk, box.width / 2.0 + x, box.height * 0.355 - 20.0).a > 0
  )
  expect peeps == [true, false]

  // The middle of the shelf is now in column C, which is bare in the second row.
  lesson.point_at("D1")
  wait(2s)
  expect rows_facing_us(lesson) == [true, false]
}

fn bark_colors(lesson: Sitting) -> List<Int> {
  List.filled_by(12, i => lesson.tab.color_at(trunk, 130.0 + 14.0 * F64(i), 60.0).r)
}

test "the trunk turns by itself, but for someone who wants less motion only when it's dragged" {
  lesson = first_lesson()
  first = bark_colors(lesson)
  wait(2s)
  expect bark_colors(lesson) != first

  lesson.tab.set_reduced_motion(true)
  wait(200ms)
  stopped = bark_colors(lesson)
  wait(2s)
  expect bark_colors(lesson) == stopped

  lesson.tab.point_at(trunk, 200.0, 300.0)
  lesson.tab.pointer_down()
  lesson.tab.point_at(trunk, 260.0, 300.0)
  lesson.tab.pointer_up()
  wait(200ms)
  expect bark_colors(lesson) != stopped
}

// The first lesson, with a trunk that only turns when it's asked to.
fn still_lesson() -> Sitting {
  lesson = first_lesson()
  lesson.tab.set_reduced_motion(true)
  wait(200ms)
  lesson
}

test "the arrow keys turn the trunk by a column at a time" {
  set_time_limit(120s)
  lesson = still_lesson()

  // This turns it to column B. The bark goes the way of the arrow, so the left one brings C round.
  lesson.point_at("B1")
  lesson.tab.pointer_down()
  wait(2s)
  lesson.tab.pointer_up()
  seen = ["left", "left", "right", "right", "right", "right"].map(key => {
    lesson.tab.press_in(trunk, key)
    wait(500ms)
    rows_facing_us(lesson)
  })

  (bare, both) = ([false, false], [true, true])
  expect seen == [bare, [false, true], bare, both, bare, both]
}

test "a shelf that's stretched by the keys comes round on the trunk" {
  lesson = still_lesson()
  expect rows_facing_us(lesson) == [true, true]

  // This stretches F1 to D1, so its middle is in column E, which is bare in the second row.
  lesson.press("right left shift+left shift+left")
  wait(2s)
  expect rows_facing_us(lesson) == [true, false]
}

test "whatever the keys do to a shelf, the trunk turns just where holding that shelf turns it" {
  set_time_limit(120s)
  lesson = still_lesson()
  lesson.point_at("F1")

  // These stretch it, stretch it further, are refused, and shorten it.
  for (key, tip) in [("left", "E1"), ("left", "D1"), ("left", "D1"), ("right", "E1")] {
    lesson.tab.press_in(trunk, "left")
    lesson.press("shift+{key}")
    wait(2s)
    by_keys = bark_colors(lesson)
    lesson.tab.press_in(trunk, "left")
    lesson.point_at(tip)
    lesson.tab.pointer_down()
    wait(2s)
    lesson.tab.pointer_up()
    expect by_keys == bark_colors(lesson)
  }
}

test "a shelf that the keys take across the seam comes round to its middle, and then lets go" {
  set_time_limit(120s)
  birch = first_birch()
  birch.tab.set_reduced_motion(true)

  // Holding C1 brings column C round, and the arrow goes on to column B. Then it's turned away.
  birch.point_at("C1")
  birch.tab.pointer_down()
  wait(2s)
  birch.tab.pointer_up()
  birch.tab.press_in(trunk, "right")
  wait(200ms)
  column_b = bark_colors(birch)
  birch.tab.press_in(trunk, "right")

  birch.point_at("F2")
  for _ in 0..4 { birch.press("shift+right") }
  expect birch.message().starts_with("The 1 at F2 spans F to D,")
  wait(2s)
  expect bark_colors(birch) == column_b
  birch.press("shift+right")
  expect birch.message().starts_with("There's no more room.")

  birch.tab.press_in(trunk, "left")
  wait(200ms)
  turned = bark_colors(birch)
  wait(4s)
  expect turned != column_b and bark_colors(birch) == turned
}

test "after a stretch by the keys, the trunk goes back to turning by itself" {
  lesson = first_lesson()
  lesson.press("right left shift+left")
  wait(4s)
  later = bark_colors(lesson)
  wait(1s)
  expect bark_colors(lesson) != later
}

test "the stretch that wins twirls the trunk, or with less motion brings its shelf round" {
  set_time_limit(120s)
  is_still = each(false, true)
  lesson = if is_still { still_lesson() } else { first_lesson() }
  lesson.press("right right shift+right shift+right")
  expect lesson.is_solved()

  // The middle of the shelf is in column C, and a twirl goes half a turn past that.
  wait(1500ms)
  expect (rows_facing_us(lesson) == [true, false]) == is_still
}

test "the trunk is let go if the browser takes the pointer away without a word" {
  lesson = still_lesson()
  stopped = bark_colors(lesson)
  lesson.tab.point_at(trunk, 200.0, 300.0)
  lesson.tab.pointer_down()
  lesson.tab.fire_event(trunk, "lostpointercapture")
  lesson.tab.point_at(trunk, 260.0, 300.0)
  wait(200ms)
  expect bark_colors(lesson) == stopped
}

test "night falls on the trunk when its puzzle is solved" {
  lesson = first_lesson()
  by_day = bark_colors(lesson).sum()
  lesson.drag("B1", 2)
  wait(3s)
  expect bark_colors(lesson).sum() < by_day * 2 / 3
}

test "a tree that the setter grew can be played to the end" {
  set_time_limit(120s)
  beech = sit_at("beech-1")
  beech.grow(["==.=o.o=", "=...o===", "===.=o.o", "=o=.o==.", "=.==o.=o", ".o......"])
  expect not beech.is_solved()
  beech.grow(["........", "........", "........", "........", "........", "=o=....."])
  expect beech.is_solved()
}
