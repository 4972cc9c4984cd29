// The canvas that shows the unrolled bark.
import browser
import ./game { Game }
import ./paint/bark
import ./paint/colors { look_of }
import ./paint/flat { Picture }
import ./paint/frame { Frame, cells_across, cells_down }
import ./paint/pen { Extent, extent_of, fresh_pen }
import ./paint/shape { shapes_of }

pub view Bark(play: Game) {
  live trunk = play.board.trunk

  <canvas
    class="bark"
    role="img"
    aria-label="The unrolled bark"
    style.--across="{cells_across(@trunk.girth)}"
    style.--down="{cells_down(@trunk.height)}"
    on.mount={await keep_painted(element, play)}
  ></canvas>
}

// Paints the canvas again whenever its picture or its size has changed.
fn keep_painted(canvas: HTMLCanvasElement, first: Game) {
  look = look_of(first.tree.wood)
  texture = bark.texture(look, first.tree.number)
  var painted: (Picture, Extent)? = none
  loop {
    play = game.current else return
    picture = Picture { look, clues: play.puzzle.clues, shapes: shapes_of(play.board.trunk) }
    extent = extent_of(canvas)
    if painted != (picture, extent) and fresh_pen(canvas, extent) is some(pen) {
      flat.draw(pen, Frame.of(play.board.trunk, extent.width, extent.height), picture, texture)
      painted = (picture, extent)
    }

    _ = await Window.next_frame()
  }
}
