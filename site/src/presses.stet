// Keeps a double press or a held key on a dialog from reaching whatever has just taken its place.
// Stet does that for Enter and a click on a control, but not for Escape, a canvas or the focus.
import browser

const double_press_time = 500ms
const finger_width = 44.0

// Where a press went down, and how many dialogs were open just before it could do anything.
data Press { x: F64, y: F64, open_dialogs: Size }

// No dialog tells this file that it has opened or closed. But each one that does changes the count
// of open dialogs, so if two presses find different counts, that's taken to be the first one's
// work.
fn Press.is_stray_after(self, first: Press) -> Bool {
  has_dialog_changed = @open_dialogs != first.open_dialogs
  has_dialog_changed and (@x - first.x).hypot(@y - first.y) <= finger_width
}

// The last press that counted, until it's too long ago to be half of a double press.
var recent: Press? = none

// Whether the latest press is being dropped.
var is_stray = false

// The window hears each event before any element does, so this covers every view and every dialog.
pub fn drop_strays() {
  window.on_pointerdown(event => begin(event), capture: true)
  window.on_pointermove(event => if event.buttons != 0 { drop_if_stray(event) }, capture: true)
  window.on_pointerup(_ => double_press_timer(), capture: true)
  window.on_pointercancel(_ => double_press_timer(), capture: true)

  // These would move the focus, scroll, and press a button. A key's click has no `detail`.
  window.on_mousedown(event => drop_if_stray(event), capture: true)
  window.on_touchstart(event => drop_if_stray(event), capture: true, passive: false)
  window.on_click(event => if event.detail > 0 { drop_if_stray(event) }, capture: true)

  // Each repeat would close another dialog, and then put a hint away.
  window.on_keydown(
    event => if event.key == "Escape" and event.repeat { drop(event) },
    capture: true,
  )
}

fn begin(event: browser.PointerEvent) {
  open_dialogs = document.query_selector_all("dialog[open]").size
  press = Press { x: event.client_x, y: event.client_y, open_dialogs }
  @is_stray = @recent is some(first) and press.is_stray_after(first)
  if @is_stray {
    drop(event)
  } else {
    // This press's own time won't begin until it's let go.
    double_press_timer.stop()
    @recent = press
  }
}

// Starts as a press is let go, and ends the time in which another could be its second half. If the
// first press keeps the page busy for longer than that, the second is still heard before the sleep
// ends, which a reading of the clock would miss.
action double_press_timer() {
  skip if running

  await sleep(double_press_time)
  @recent = none
}

fn drop_if_stray(event: Event) {
  if @is_stray { drop(event) }
}

fn drop(event: Event) {
  event.prevent_default()
  event.stop_immediate_propagation()
}
