// The game as this tab shows it, and the moves that the player can make.
import ./beat { Setting }
import ./cricket { Breed, hiding_places }
import ./cues
import ./lantern { Finding }
import ./playback { Length }
import ./pointing
import ./saving
import ./timeline
import ./trial { trial_ticks }

// A nudge is saved as it's made, but a new one goes on this tab's chart only when its trial ends.
var is_new_nudge = false

pub live progress = if @is_new_nudge
    and timeline.stage.is_under_way()
    and timeline.playing.setting is some(setting) {
  saving.shelf.without(timeline.playing.cricket, setting)
} else {
  saving.shelf
}

pub live current = @progress.current()
pub live marks = @current.marks()

pub live is_lit = @current.is_lit and not @current.is_won()
live misses = @current.misses()
pub live glowing = if @is_lit { lantern.places_left(@current.cricket.breed, @misses) } else { [] }
pub live review = lantern.review(@current.cricket.breed, @misses)

pub fn examine(square: Setting) -> Finding {
  lantern.examine(@current.cricket.breed, @misses, square)
}

// Whatever becomes of the save, nobody sees inside during a hunt that could still set a best.
var is_open = false

pub live is_peeking =
  @is_open and (saving.shelf.current().has_peeked or saving.shelf.current().is_won())

// The windowsill follows the shelf, whether it was this tab or another that changed it.
task bring_out_cricket {
  restart on @current.cricket, @current.is_won(), saving.clearings

  @is_open = false
  chosen = @current.cricket
  if @current.is_won() {
    pointing.aim_at(chosen.quiet_spot())

    // If it's this tab's trial that has just won, the tape stays as that trial left it.
    is_own_win = timeline.playing.cricket == chosen and timeline.playing.setting == pointing.aim
    length = if is_own_win { timeline.playing.length } else { :full }
    timeline.play(playback.nudged(chosen, pointing.aim, length), from: trial_ticks)
  } else {
    timeline.play(playback.left_alone(chosen))
  }
}

pub fn nudge() {
  cues.start_unless_muted()
  was_won = @current.is_won()
  timeline.skip_to_result()

  // If the trial that was cut short has won, `bring_out_cricket` is about to show the quiet. It
  // must find that trial still playing, or a quick win's tape would grow to eight beats.
  if @current.is_won() and not was_won { return }

  (nudged, setting) = (@current.cricket, pointing.aim)
  @is_new_nudge = not @current.tried.has(setting)
  timeline.play(playback.nudged(nudged, setting, next_length()))
  saving.change_shelf(it => it.note(nudged, setting))
}

// A tab that was frozen may not have been told of another's choice.
fn next_length() -> Length {
  saving.catch_up_quick()
  if saving.is_quick { :quick } else { :full }
}

pub fn choose(breed: Breed) {
  if breed == @current.cricket.breed { return }
  saving.change_shelf(it => it.choose(breed))
}

pub fn wind_up() {
  breed = @current.cricket.breed
  shuffle = 1 + Random.below(hiding_places - 1)
  saving.change_shelf(it => it.wind_up(breed, shuffle))
}

pub fn toggle_peek() {
  @is_open = not @is_peeking
  breed = @current.cricket.breed
  if @is_open { saving.change_shelf(it => it.peek(breed)) }
}

pub fn set_lantern(is_lit: Bool) {
  breed = @current.cricket.breed
  saving.change_shelf(it => it.set_lantern(breed, is_lit))
}
