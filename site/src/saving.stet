// Keeps the player's progress in the browser's storage, which all of the page's tabs share.
import json
import storage
import ./game
import ./play/progress { Progress, merged_progress }

const storage_key = "shelves"

// The true copy, and the only one that other files see. It's what the slot has, except from a
// failed save until the next one that succeeds.
pub live progress = @unsaved?.ours else @slot.value

live slot = storage.slot(storage_key, Progress(), on.outside_change: game.take_up_progress())

// Makes a change to the newest progress of any tab. The change stays even if it can't be stored.
pub fn save(change: pure fn(edit Progress)) {
  merge_stored_into_unsaved()
  if @unsaved is some(unsaved) {
    var ours = copy unsaved.ours
    change(edit ours)
    @slot.set(ours)
  } else {
    @slot.change(change)
  }

  @unsaved = if @slot.has_failed {
    Unsaved { base: read_stored(), ours: @slot.value }
  } else {
    none
  }
}

// After a failed save, the slot stops following other tabs, and can't add a change to what they've
// saved. So until a save succeeds, the rest of this file does that in its place.
var unsaved: Unsaved? = none

// `base` is what was stored when this tab last looked, and `ours` is that with the tab's own work.
data Unsaved { base: Progress, ours: Progress }

live watcher = storage.watch(storage_key, on.outside_change: follow_other_tabs())

// This saves nothing, since a tab that nobody is using could then overwrite another's next move.
fn follow_other_tabs() {
  merge_stored_into_unsaved()
  game.take_up_progress()
}

fn merge_stored_into_unsaved() {
  Unsaved { base, ours } = @unsaved else return
  theirs = read_stored()
  @unsaved = Unsaved { base: theirs, ours: merged_progress(base, ours, theirs) }
}

// As in the slot, a new book stands in for text that's missing or can't be read.
fn read_stored() -> Progress {
  text = Storage.get(:local, storage_key) else return Progress()
  json.try_decode<Progress>(text) else Progress()
}
