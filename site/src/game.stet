// The state of the game, and what the player can do to it.
import json
import storage
import ./beat { Setting }
import ./cricket { Breed, hiding_places }
import ./cues
import ./lantern { Finding }
import ./pace
import ./playback { Playback }
import ./shelf { Shelf }
import ./trial { trial_ticks }

// Once a save has failed, a slot ignores the other tabs, and if one of them saves, its `change`
// does nothing more. So this one is read only as the page opens, and `check_save` follows the tabs.
live slot = storage.slot("shelf", Shelf(0))
live other_tabs = storage.watch("shelf", on.outside_change: hear_change())

// The newest save that this tab has read, with any moves that it couldn't save.
var shelf = @slot.found else new_shelf()
var clearings = 0

// The saved text that this tab has dealt with. So one that can't be read is announced just once.
var known_text = if @slot.is_unreadable { none } else { Storage.get(:local, "shelf") }
pub var is_loss_shown = false

// Whether other data left no room for this game's first save.
var is_crowded_out = false

// A nudge is saved as it's made, but a new one goes on this tab's chart only when its trial ends.
pub live progress = if @is_new_nudge
    and @stage.is_under_way()
    and @playing.setting is some(setting) {
  @shelf.without(@playing.cricket, setting)
} else {
  @shelf
}

pub live current = @progress.current()
pub live marks = @current.marks()

pub live is_lit = @current.is_lit and not @current.is_won()
live misses = @current.misses()
pub live glowing = if @is_lit { lantern.places_left(@current.cricket.breed, @misses) } else { [] }
pub live review = lantern.review(@current.cricket.breed, @misses)

pub var aim = Setting { timing: 5, strength: 9 }

// Whether the mouse has moved since the aim did, anywhere on the page.
pub var is_mouse_later = false

pub var playing = playback.left_alone(@shelf.current().cricket)
var is_new_nudge = false
var ticks_played = 0.0
var last_frame: F64? = none

// Whatever becomes of the save, nobody sees inside during a hunt that could still set a best.
var is_open = false
pub live is_peeking = @is_open and (@shelf.current().has_peeked or @shelf.current().is_won())

pub live tick = Size(@ticks_played.to_int_clamped())
pub live stage = @playing.stage_at(@tick)

task keep_time {
  loop {
    now = await Window.next_frame()

    // A hidden tab gets no frames, so time stops where the sound that was sent ahead runs out.
    elapsed = min(now - (@last_frame else now), cues.lookahead_ms)
    @ticks_played += elapsed / @playing.tick_ms()
    cues.send(@playing, @ticks_played, now)
    @last_frame = now
  }
}

// The windowsill follows the shelf, whether it was this tab or another that changed it.
task bring_out_cricket {
  restart on @current.cricket, @current.is_won(), @clearings

  @is_open = false
  chosen = @current.cricket
  if @current.is_won() {
    aim_at(chosen.quiet_spot())

    // If it's this tab's trial that has just won, the tape stays as that trial left it.
    is_own_win = @playing.cricket == chosen and @playing.setting == @aim
    length = if is_own_win { @playing.length } else { :full }
    play(playback.nudged(chosen, @aim, length), from: trial_ticks)
  } else {
    play(playback.left_alone(chosen))
  }
}

// A screen reader may miss a notice that comes before the first frame. A reload would also scroll
// away from it, in going back to where the page was.
task check_first_save {
  _ = await Window.next_frame()
  check_save()
}

// A game that was crowded out has no save to miss, so its only sign of a clearing is that all the
// rest has gone.
fn hear_change() {
  if @is_crowded_out and Storage.keys(:local).is_empty() { start_over() }
  check_save()
}

fn new_shelf() -> Shelf { Shelf(Random.below(1_000_000_000)) }

// The player may know where the old spots are.
fn start_over() {
  @shelf = new_shelf()
  @clearings += 1
  @is_crowded_out = false
}

fn check_save() {
  stored = Storage.get(:local, "shelf")
  if stored == @known_text { return }
  @known_text = stored
  text = stored else return start_over()
  var newest = json.try_decode<Shelf>(text) else {
    @is_loss_shown = true
    return
  }

  if @slot.has_failed {
    for unsaved in @shelf.hunts { newest.catch_up_with(unsaved) }
  }

  @shelf = newest
}

// This tab may not have been told of another's save, or of damage, and would replace either without
// a word.
fn save(make_change: pure fn(edit Shelf)) {
  check_save()
  make_change(edit @shelf)
  @slot.set(@shelf)
  @known_text = Storage.get(:local, "shelf")
  @is_crowded_out = @known_text is none and not Storage.keys(:local).is_empty()
}

pub fn dismiss_loss() { @is_loss_shown = false }

fn play(take next: Playback, from: Size = 0) {
  @playing = next
  jump_to(from)
}

// Time goes on from the next frame, so that a slow one can't leave the first sounds behind.
fn jump_to(tick: Size) {
  @ticks_played = F64(tick)
  @last_frame = none
  cues.jump_to(tick)
}

pub fn aim_at(setting: Setting) {
  @aim = setting
  @is_mouse_later = false
}

pub fn note_mouse_move() { @is_mouse_later = true }

pub fn examine(square: Setting) -> Finding {
  lantern.examine(@current.cricket.breed, @misses, square)
}

// Even a quick trial skips to the end of its recording, where the rhythm has settled.
pub fn skip_to_result() {
  if @stage.is_under_way() { jump_to(trial_ticks) }
}

// If the trial that this cuts short has won the hunt, the quiet stands.
pub fn nudge() {
  cues.start_unless_muted()
  was_won = @current.is_won()
  skip_to_result()
  if @current.is_won() and not was_won { return }
  (nudged, setting) = (@current.cricket, @aim)
  @is_new_nudge = not @current.tried.has(setting)
  play(playback.nudged(nudged, setting, pace.next_length()))
  save(it => it.note(nudged, setting))
}

pub fn choose(breed: Breed) {
  if breed == @current.cricket.breed { return }
  save(it => it.choose(breed))
}

pub fn wind_up() {
  breed = @current.cricket.breed
  shuffle = 1 + Random.below(hiding_places - 1)
  save(it => it.wind_up(breed, shuffle))
}

pub fn toggle_peek() {
  @is_open = not @is_peeking
  breed = @current.cricket.breed
  if @is_open { save(it => it.peek(breed)) }
}

pub fn set_lantern(is_lit: Bool) {
  breed = @current.cricket.breed
  save(it => it.set_lantern(breed, is_lit))
}
