// The canvas that shows the unrolled bark.
import browser
import ./game
import ./paint/bark
import ./paint/colors { look_of }
import ./paint/flat { Picture }
import ./paint/frame { Frame, cells_across, cells_down }
import ./paint/pen { Extent, extent_of, fresh_pen }
import ./paint/shape { shapes_of }
import ./play/gesture { Spot }
import ./play/play { Play }

pub view Bark(play: Play) {
  live trunk = play.board.trunk

  // Only the pointer that went down first is followed, so a stray finger does no harm.
  var pointer: Int? = none

  fn spot_of(event: PointerEvent) -> Spot {
    Frame.of(@trunk, event.width, event.height).spot_at(event.x, event.y)
  }

  fn press(event: PointerEvent) {
    if event.button != 0 or @pointer is not none { return }
    @pointer = event.id
    spot = spot_of(event)
    game.make((edit it) => it.press(spot))
  }

  fn follow(event: PointerEvent) {
    if @pointer is some(id) and id != event.id { return }
    spot = spot_of(event)
    game.make((edit it) => it.point_at(spot))
  }

  fn release(event: PointerEvent, is_canceled: Bool = false) {
    if @pointer != event.id { return }
    @pointer = none
    game.make((edit it) => if is_canceled { it.cancel() } else { it.lift() })
  }

  <canvas
    class="bark"
    role="img"
    aria-label="The unrolled bark"
    style.--across="{cells_across(@trunk.girth)}"
    style.--down="{cells_down(@trunk.height)}"
    on.pointerdown={press(event)}
    on.pointermove={follow(event)}
    on.pointerup={release(event)}
    on.pointercancel={release(event, is_canceled: true)}
    on.mount={await keep_painted(element, play)}
  ></canvas>
}

// Paints the canvas again whenever its picture or its size has changed.
fn keep_painted(canvas: HTMLCanvasElement, first: Play) {
  look = look_of(first.tree.wood)
  texture = bark.texture(look, first.tree.number)
  var painted: (Picture, Extent)? = none
  loop {
    play = game.current else return
    picture = Picture {
      look,
      clues: play.puzzle.clues,
      shapes: shapes_of(play.shown().trunk),
      marks: play.shown().marks,
    }

    extent = extent_of(canvas)
    if painted != (picture, extent) and fresh_pen(canvas, extent) is some(pen) {
      flat.draw(pen, Frame.of(play.board.trunk, extent.width, extent.height), picture, texture)
      painted = (picture, extent)
    }

    _ = await Window.next_frame()
  }
}
