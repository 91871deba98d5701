// Saves the game and the choice of Quick trials, and follows what other tabs do to them. Both go
// through a `shared_save`, and they differ in what they make of its news:
//
//   The text in storage   The game                                Quick trials
//   is another tab's      becomes that, plus any unsaved moves    becomes that
//   is gone               begins again, with new spots            goes off
//   can't be read         stays, and a notice is shown            stays, with no notice
//
// Mute isn't a value but a key that's there or not, and cues.stet looks for it before each sound.
import json { Json }
import storage
import ./shelf { Shelf }

// What has become of a saved text since this tab last read it or wrote it.
type News<T> = unchanged | replaced(T) | cleared | unreadable

// A `storage.slot` keeps a damaged text, and gives the notice of a failed save. But once a save has
// failed it ignores the other tabs, and if one of them saves, its `change` does nothing more. So
// this writes through the slot, and follows the tabs for itself.
//
// Each slot is made outside, since the compiler checks a saved type only if its key is written out.
helper shared_save<T: Json + Copy + Owned>(key: Str, slot: storage.slot<T>, on.outside_change) {
  live other_tabs = storage.watch(key, on.outside_change: on.outside_change())

  // A text that can't be read as the page opens is still news.
  var known_text = if slot.is_unreadable { none } else { Storage.get(:local, key) }

  pub live is_absent = @known_text is none

  // Each change is news just once.
  pub fn take_news() -> News<T> {
    stored = Storage.get(:local, key)
    if stored == @known_text { return :unchanged }
    @known_text = stored
    text = stored else return :cleared
    :replaced(json.try_decode<T>(text) else return :unreadable)
  }

  pub fn write(value: T) {
    slot.set(value)
    @known_text = Storage.get(:local, key)
  }
}

// The game.

// A slot has to have a default, but nobody ever plays this one. With no save, `found` is none, and
// the spots are hidden at random.
live shelf_slot = storage.slot("shelf", Shelf(0))
live saved_shelf = shared_save("shelf", @shelf_slot, on.outside_change: hear_of_shelf())

// The newest save that this tab has read, with any moves that it couldn't save.
pub var shelf = @shelf_slot.found else new_shelf()

// A new game may hide a cricket's spot just where the old one did, so the shelf alone doesn't
// always show that the site's data has been cleared. This count does.
pub var clearings = 0

pub var is_unreadable_notice_shown = false

// Whether other data left no room for this game's first save.
var is_crowded_out = false

// This tab may not have been told of another's save, or of damage, and would replace either without
// a word. So it catches up first.
pub fn change_shelf(make_change: pure fn(edit Shelf)) {
  catch_up_shelf()
  make_change(edit @shelf)
  @saved_shelf.write(@shelf)
  @is_crowded_out = @saved_shelf.is_absent and not Storage.keys(:local).is_empty()
}

pub fn dismiss_unreadable_notice() { @is_unreadable_notice_shown = false }

fn catch_up_shelf() {
  match @saved_shelf.take_news() {
    :unchanged => {}
    :replaced(newest) => @shelf = with_unsaved_moves(newest)
    :cleared => start_over()
    :unreadable => @is_unreadable_notice_shown = true
  }
}

fn with_unsaved_moves(take newest: Shelf) -> Shelf {
  if @shelf_slot.has_failed {
    for unsaved in @shelf.hunts { newest.catch_up_with(unsaved) }
  }

  newest
}

// A game that was crowded out has no save to miss, so its only sign of a clearing is that all the
// rest has gone.
fn hear_of_shelf() {
  if @is_crowded_out and Storage.keys(:local).is_empty() { start_over() }
  catch_up_shelf()
}

// A screen reader may miss a notice that comes before the first frame. A reload would also scroll
// away from it, in going back to where the page was.
task announce_unreadable_save {
  _ = await Window.next_frame()
  catch_up_shelf()
}

// The player may know where the old spots are.
fn start_over() {
  @shelf = new_shelf()
  @clearings += 1
  @is_crowded_out = false
}

fn new_shelf() -> Shelf { Shelf(Random.below(1_000_000_000)) }

// Quick trials. The choice is saved apart from the game, so that changing it can't replace another
// tab's nudge, or hand a first visit's crickets to a tab that's playing its own.

live quick_slot = storage.slot("quick-trials", false)
live saved_quick = shared_save("quick-trials", @quick_slot, on.outside_change: catch_up_quick())

pub var is_quick = @quick_slot.value

// The latest choice wins, so this has no need to catch up first.
pub fn set_quick(is_quick: Bool) {
  @is_quick = is_quick
  @saved_quick.write(is_quick)
}

pub fn catch_up_quick() {
  match @saved_quick.take_news() {
    :replaced(is_quick) => @is_quick = is_quick
    :cleared => @is_quick = false
    :unchanged | :unreadable => {}
  }
}
