// The canvas that shows the trunk turning.
import browser
import math { tau }
import ./forest { Tree }
import ./game
import ./paint/bark
import ./paint/colors { look_of }
import ./paint/lens { Lens }
import ./paint/motion
import ./paint/pen { each_frame, extent_of, fresh_pen }
import ./paint/scene { Scene }
import ./paint/shape { shapes_of }
import ./paint/spin { Spin }
import ./play/play { Play }

// While the setter is at work, the trunk is bare.
live size = game.current.map(play => (play.board.trunk.girth, play.board.trunk.height)) else (8, 6)
live shapes = game.current.map(play => shapes_of(play.shown().trunk)) else []
live held_place = held_place_in(game.current)
live last_nudge = game.current?.last_nudge

// How far round the trunk the middle of a shelf is, in turns.
fn place_of(play: Play, index: Size) -> F64 {
  trunk = play.shown().trunk
  shelf = trunk.shelves[index]
  (F64(shelf.root.column) + 0.5 + F64(shelf.right - shelf.left) / 2.0) / F64(trunk.girth)
}

fn held_place_in(current: Play?) -> F64? {
  play = try current
  place_of(play, try (try play.gesture).held_shelf())
}

fn wants_stillness() -> Bool { Window.matches_media("(prefers-reduced-motion: reduce)") }

pub view TurningTrunk(tree: Tree) {
  var spin = Spin()
  var pointer: Int? = none

  task celebrate {
    run while game.is_solved

    if not wants_stillness() { @spin.twirl() }
  }

  // The keys don't hold a shelf as a drag does, so the trunk is sent round once for each press.
  task follow_nudge {
    restart on @last_nudge

    play = game.current else return
    nudge = play.last_nudge else return

    // A win's twirl takes over, as it does after a drag.
    if play.tree == tree and (wants_stillness() or not play.is_solved()) {
      @spin.face(place_of(play, nudge.shelf))
    }
  }

  // The bark goes the way of the arrow, as it would follow a pointer.
  fn take_key(event: KeyEvent) {
    if event.ctrl or event.alt or event.meta { return }
    match event.key {
      "ArrowLeft" => @spin.push(1.0 / F64(@size.0))
      "ArrowRight" => @spin.push(-1.0 / F64(@size.0))
      else => return
    }

    event.prevent_default()
  }

  fn animate(canvas: HTMLCanvasElement) {
    claim never uses game.make

    var shown = Scene { look: look_of(tree.wood) }
    texture = bark.texture(shown.look, tree.number)
    await each_frame(seconds => {
      is_still = wants_stillness()
      if @held_place is some(place) { @spin.face(place) }
      @spin.advance(seconds, is_still: is_still)
      shown.shapes = motion.grown(shown.shapes, @shapes, seconds)
      shown.glow =
        motion.eased(shown.glow, if game.is_solved { 1.0 } else { 0.0 }, seconds, lag: 0.6)
      if not is_still { shown.seconds += seconds }

      extent = extent_of(canvas)
      pen = fresh_pen(canvas, extent) else return
      lens = Lens {
        width: extent.width,
        height: extent.height,
        girth: @size.0,
        rows: @size.1,
        facing: @spin.facing,
      }

      scene.draw(pen, lens, shown, texture)
    })
  }

  <canvas
    class="trunk"
    role="img"
    tabindex="0"
    aria-label="The {tree.wood.name} trunk, turning to show its {tree.wood.fungus}"
    on.keydown={take_key(event)}
    on.pointerdown={if event.button == 0 { @pointer = event.id }}
    on.pointermove={
      if @pointer == event.id {
        @spin.push(-event.dx / (min(event.width, event.height) * 0.25 * tau))
      }
    }
    on.pointerup={@pointer = none}
    on.pointercancel={@pointer = none}
    on.lostpointercapture={@pointer = none}
    on.mount={await animate(element)}
  ></canvas>
}
