// The canvas that shows the unrolled bark.
import browser
import ./address
import ./game
import ./paint/bark
import ./paint/flat
import ./paint/frame { Frame, cells_across, cells_down }
import ./paint/pen { Extent, each_frame, extent_of, fresh_pen }
import ./paint/picture { Picture }
import ./play/gesture { Spot }
import ./play/play { Play }
import ./words

pub view Bark(play: Play) {
  live trunk = play.board.trunk
  var is_keyed = false
  live goal = Picture.of(play, @is_keyed)

  // Only the pointer that went down first is followed, so a stray finger does no harm.
  var pointer: Int? = none

  // A hint fills the status line. So once the keys move on from it, a screen reader is told of the
  // cursor by a line of its own.
  var has_moved_since_hint = false

  task forget_move {
    run while play.hint is none

    @has_moved_since_hint = false
  }

  fn move_cursor(down: Int = 0, across: Int = 0) {
    game.make((edit it) => it.move_cursor(down: down, across: across))
    @has_moved_since_hint = game.current?.hint is not none
  }

  fn spot_of(event: PointerEvent) -> Spot {
    spot = Frame.of(@trunk, event.width, event.height).spot_at(event.x, event.y)
    Spot { ..spot, column: spot.column + play.roll }
  }

  // A drag may pass over the rows' numbers, but there's no bark there to press or point at.
  fn is_in_gutter(event: PointerEvent) -> Bool {
    event.x < Frame.of(@trunk, event.width, event.height).bark_left()
  }

  fn press(event: PointerEvent) {
    if event.button != 0 or @pointer is not none or is_in_gutter(event) { return }
    @pointer = event.id
    @is_keyed = false
    spot = spot_of(event)
    address.carry_on()
    game.make((edit it) => it.press(spot))
  }

  fn follow(event: PointerEvent) {
    if @pointer is some(id) and id != event.id { return }
    @is_keyed = false
    (spot, is_away) = (spot_of(event), @pointer is none and is_in_gutter(event))
    game.make((edit it) => if is_away { it.look_away() } else { it.point_at(spot) })
  }

  fn release(event: PointerEvent, is_canceled: Bool = false) {
    if @pointer != event.id { return }
    @pointer = none
    game.make((edit it) => if is_canceled { it.cancel() } else { it.lift() })
  }

  fn take_key(event: KeyEvent) {
    if event.ctrl or event.alt or event.meta { return }
    match event.key {
      "ArrowLeft" if event.shift => game.make((edit it) => it.nudge(:left))
      "ArrowRight" if event.shift => game.make((edit it) => it.nudge(:right))
      "ArrowLeft" => move_cursor(across: -1)
      "ArrowRight" => move_cursor(across: 1)
      "ArrowUp" => move_cursor(down: -1)
      "ArrowDown" => move_cursor(down: 1)
      " " => if not event.repeat { game.make((edit it) => it.toggle_mark()) }
      "Escape" => game.make((edit it) => it.cancel())
      else => return
    }

    @is_keyed = true
    address.carry_on()
    event.prevent_default()
  }

  // The browser's graphics have restarted, and taken the canvas's pixels or its texture's. Those
  // may come back in either order.
  var is_wiped = false

  // Paints the canvas again whenever its picture or its size has changed, or it has been wiped.
  fn keep_painted(canvas: HTMLCanvasElement) {
    claim never uses game.make

    texture = bark.texture(@goal.look, play.tree.number)
    canvas.on_contextrestored(_ => @is_wiped = true)
    texture.on_contextrestored(_ => @is_wiped = true)
    var painted = @goal, size: Extent? = none
    await each_frame(seconds => {
      (picture, extent) = (painted.toward(@goal, seconds), extent_of(canvas))
      if picture == painted and size == extent and not @is_wiped { return }
      pen = fresh_pen(canvas, extent) else return
      flat.draw(pen, Frame.of(@trunk, extent.width, extent.height), picture, texture)
      painted = picture
      size = extent
      @is_wiped = false
    })
  }

  <canvas
    class="bark"
    class.over-shelf={@goal.chosen is not none and not play.is_solved()}
    role="application"
    tabindex="0"
    aria-label="The unrolled bark. Arrows move, Shift with an arrow stretches, and Space marks."
    style.--across="{cells_across(@trunk.girth)}"
    style.--down="{cells_down(@trunk.height)}"
    on.keydown={take_key(event)}
    on.pointerdown={press(event)}
    on.pointermove={follow(event)}
    on.pointerup={release(event)}
    on.pointercancel={release(event, is_canceled: true)}
    on.lostpointercapture={release(event, is_canceled: true)}
    on.pointerleave={if not event.touch { game.make((edit it) => it.look_away()) }}
    on.mount={await keep_painted(element)}
  ></canvas>
  <ClueList play={play}/>
  <p class="sr-only" aria-live="polite" aria-atomic="true">
    if @has_moved_since_hint { {words.commentary(play) else ""} }
  </p>
}

// The clues in words, for a screen reader.
view ClueList(play: Play) {
  live tally = play.tally()
  live reading_order = play.board.trunk.shelves.sorted_indexes(
    (a, b) => (a.root.row, a.root.column) < (b.root.row, b.root.column)
  )

  <ul class="sr-only" aria-label="Clues">
    for shelf in @reading_order { <li>{words.about_shelf(play, @tally, shelf)}</li> }
    for column, total in @tally.totals key column {
      if total is some(count) { <li>{words.about_column(column, count)}</li> }
    }
  </ul>
}
