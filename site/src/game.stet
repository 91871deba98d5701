// The state of the game, and what the player can do to it.
import ./beat { Setting }
import ./cricket { Breed, hiding_places }
import ./cues
import ./lantern { Finding }
import ./playback { Length, Playback }
import ./pointing
import ./saving
import ./trial { trial_ticks }

// A nudge is saved as it's made, but a new one goes on this tab's chart only when its trial ends.
pub live progress = if @is_new_nudge
    and @stage.is_under_way()
    and @playing.setting is some(setting) {
  saving.shelf.without(@playing.cricket, setting)
} else {
  saving.shelf
}

pub live current = @progress.current()
pub live marks = @current.marks()

pub live is_lit = @current.is_lit and not @current.is_won()
live misses = @current.misses()
pub live glowing = if @is_lit { lantern.places_left(@current.cricket.breed, @misses) } else { [] }
pub live review = lantern.review(@current.cricket.breed, @misses)

pub var playing = playback.left_alone(saving.shelf.current().cricket)
var is_new_nudge = false
var ticks_played = 0.0
var last_frame: F64? = none

// Whatever becomes of the save, nobody sees inside during a hunt that could still set a best.
var is_open = false

pub live is_peeking =
  @is_open and (saving.shelf.current().has_peeked or saving.shelf.current().is_won())

pub live tick = Size(@ticks_played.to_int_clamped())
pub live stage = @playing.stage_at(@tick)

task keep_time {
  loop {
    now = await Window.next_frame()

    // A hidden tab gets no frames, so time stops where the sound that was sent ahead runs out.
    elapsed = min(now - (@last_frame else now), cues.lookahead_ms)
    @ticks_played += elapsed / @playing.tick_ms()
    cues.send(@playing, @ticks_played, now)
    @last_frame = now
  }
}

// The windowsill follows the shelf, whether it was this tab or another that changed it.
task bring_out_cricket {
  restart on @current.cricket, @current.is_won(), saving.clearings

  @is_open = false
  chosen = @current.cricket
  if @current.is_won() {
    pointing.aim_at(chosen.quiet_spot())

    // If it's this tab's trial that has just won, the tape stays as that trial left it.
    is_own_win = @playing.cricket == chosen and @playing.setting == pointing.aim
    length = if is_own_win { @playing.length } else { :full }
    play(playback.nudged(chosen, pointing.aim, length), from: trial_ticks)
  } else {
    play(playback.left_alone(chosen))
  }
}

fn play(take next: Playback, from: Size = 0) {
  @playing = next
  jump_to(from)
}

// Time goes on from the next frame, so that a slow one can't leave the first sounds behind.
fn jump_to(tick: Size) {
  @ticks_played = F64(tick)
  @last_frame = none
  cues.jump_to(tick)
}

pub fn examine(square: Setting) -> Finding {
  lantern.examine(@current.cricket.breed, @misses, square)
}

// Even a quick trial skips to the end of its recording, where the rhythm has settled.
pub fn skip_to_result() {
  if @stage.is_under_way() { jump_to(trial_ticks) }
}

// If the trial that this cuts short has won the hunt, the quiet stands.
pub fn nudge() {
  cues.start_unless_muted()
  was_won = @current.is_won()
  skip_to_result()
  if @current.is_won() and not was_won { return }
  (nudged, setting) = (@current.cricket, pointing.aim)
  @is_new_nudge = not @current.tried.has(setting)
  play(playback.nudged(nudged, setting, next_length()))
  saving.change_shelf(it => it.note(nudged, setting))
}

// A tab that was frozen may not have been told of another's choice.
fn next_length() -> Length {
  saving.catch_up_quick()
  if saving.is_quick { :quick } else { :full }
}

pub fn choose(breed: Breed) {
  if breed == @current.cricket.breed { return }
  saving.change_shelf(it => it.choose(breed))
}

pub fn wind_up() {
  breed = @current.cricket.breed
  shuffle = 1 + Random.below(hiding_places - 1)
  saving.change_shelf(it => it.wind_up(breed, shuffle))
}

pub fn toggle_peek() {
  @is_open = not @is_peeking
  breed = @current.cricket.breed
  if @is_open { saving.change_shelf(it => it.peek(breed)) }
}

pub fn set_lantern(is_lit: Bool) {
  breed = @current.cricket.breed
  saving.change_shelf(it => it.set_lantern(breed, is_lit))
}
