// Keeps a double press or a held key on a dialog from reaching whatever has just taken its place.
// Stet does that for Enter and a click on a control, but not for Escape, a canvas or the focus.
import browser

const double_press_time = 500ms
const finger_width = 44.0

// `dialogs` is how many were open as it went down.
data Press { x: F64, y: F64, dialogs: Size }

// The last press that counted, until it's too long ago to be half of a double press.
var recent: Press? = none

// Whether the latest press is being dropped.
var is_stray = false

// The window hears each event before any element does, so this covers every view and every dialog.
pub fn drop_strays() {
  window.on_pointerdown(event => begin(event), capture: true)
  window.on_pointermove(event => if event.buttons != 0 { drop_if_stray(event) }, capture: true)
  window.on_pointerup(_ => let_go(), capture: true)
  window.on_pointercancel(_ => let_go(), capture: true)

  // These would move the focus, scroll, and press a button. A key's click has no `detail`.
  window.on_mousedown(event => drop_if_stray(event), capture: true)
  window.on_touchstart(event => drop_if_stray(event), capture: true, passive: false)
  window.on_click(event => if event.detail > 0 { drop_if_stray(event) }, capture: true)

  // Each repeat would close another dialog, and then put a hint away.
  window.on_keydown(
    event => if event.key == "Escape" and event.repeat { drop(event) },
    capture: true,
  )
}

fn begin(event: browser.PointerEvent) {
  dialogs = document.query_selector_all("dialog[open]").size
  press = Press { x: event.client_x, y: event.client_y, dialogs }
  @is_stray = @recent is some(first)
    and press.dialogs != first.dialogs
    and (press.x - first.x).hypot(press.y - first.y) <= finger_width
  if @is_stray {
    drop(event)
  } else {
    let_go.stop()
    @recent = press
  }
}

// If the first press keeps the page busy for longer than this, the second is still heard before the
// sleep ends, which a reading of the clock would miss.
action let_go() {
  skip if running

  await sleep(double_press_time)
  @recent = none
}

fn drop_if_stray(event: Event) {
  if @is_stray { drop(event) }
}

fn drop(event: Event) {
  event.prevent_default()
  event.stop_immediate_propagation()
}
