// The choice of quick trials. It's saved apart from the shelf, so that changing it can't replace
// another tab's nudge, or hand a first visit's crickets to a tab that's playing its own.
import storage
import ./playback { Length }

live saved = storage.slot("quick-trials", false)

pub live is_quick = @saved.value

pub fn set_quick(is_quick: Bool) { @saved.set(is_quick) }

// A tab that was frozen may not have been told of another's choice.
pub fn next_length() -> Length {
  @saved.read_again()
  if @is_quick { :quick } else { :full }
}
