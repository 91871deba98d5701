// The choice of quick trials. It's saved apart from the shelf, so that changing it can't replace
// another tab's nudge, or hand a first visit's crickets to a tab that's playing its own.
import json
import storage
import ./playback { Length }

// A slot ignores the other tabs once a save has failed, so `check_save` follows them instead.
live slot = storage.slot("quick-trials", false)
live other_tabs = storage.watch("quick-trials", on.outside_change: check_save())

pub var is_quick = @slot.value
var known_text = Storage.get(:local, "quick-trials")

fn check_save() {
  stored = Storage.get(:local, "quick-trials")
  if stored == @known_text { return }
  @known_text = stored
  @is_quick = json.try_decode<Bool>(stored else "false") else @is_quick
}

pub fn set_quick(is_quick: Bool) {
  @is_quick = is_quick
  @slot.set(is_quick)
  @known_text = Storage.get(:local, "quick-trials")
}

// A tab that was frozen may not have been told of another's choice.
pub fn next_length() -> Length {
  check_save()
  if @is_quick { :quick } else { :full }
}
