// A full trial is eight beats of the clockwork: one or two that are settled, a nudge, and the
// recovery. The sound, the drawings and the chart all come from the one recording that's made here.
import ./beat { Setting, ticks_per_beat }
import ./cricket { Cricket }
import ./movement { Movement, after_nudge, settled_at, slowest_speed }
import ./outcome { Outcome, measure }

pub const trial_beats = 8
pub const trial_ticks = trial_beats * ticks_per_beat

// The movement at every tick, and the ticks at which it chirped.
pub type Recording { movements: List<Movement>, pub readonly chirps: List<Int> }
  claim @movements.size == trial_ticks
  // The chirps are in order, so the last in the list is the last that's heard.
  claim every chirp in @chirps { 0 <= chirp < trial_ticks }
  claim every later in 0..@chirps.size {
    every earlier in 0..later { @chirps[earlier] < @chirps[later] }
  }

// A whole beat goes by first, so that the player hears the chirp and the click together.
pub fn nudge_tick(setting: Setting) -> Size {
  claim result == 100 + 5 * setting.timing

  ticks_per_beat + setting.percent()
}

pub fn undisturbed() -> Recording {
  claim every tick in 0..trial_ticks { result.movements[tick] == settled_at(tick) }
  claim every tick in 0..trial_ticks { result.chirps.has(tick) == (tick % ticks_per_beat == 0) }

  Recording {
    movements: List.filled_by(trial_ticks, tick => settled_at(tick)),
    chirps: List.filled_by(trial_beats, count => count * ticks_per_beat),
  }
}

pub fn record(cricket: Cricket, setting: Setting) -> Recording {
  // Every trial starts from the same settled rhythm.
  claim every tick in 0..nudge_tick(setting) { result.movements[tick] == settled_at(tick) }
  claim result.chirps.size >= 2 and result.chirps[0] == 0 and result.chirps[1] == ticks_per_beat
  claim every i in 2..result.chirps.size { result.chirps[i] > nudge_tick(setting) }

  // From the nudge on, it's this breed's clockwork running freely, with a chirp at each pass of the
  // top and at no other time.
  claim result.movements[nudge_tick(setting)] == after_nudge(cricket, setting)
  claim every tick in nudge_tick(setting) + 1..trial_ticks {
    result.movements[tick] == result.movements[tick - 1].advanced(cricket.breed.twist)
  }

  claim every tick in nudge_tick(setting) + 1..trial_ticks {
    result.chirps.has(tick) == (result.movements[tick].phase < result.movements[tick - 1].phase)
  }

  // The cricket chirps again after every nudge but one.
  claim (result.chirps.size == 2) == (setting == cricket.quiet_spot())

  start = nudge_tick(setting)
  var movements = List.filled_by(start, tick => settled_at(tick))
  var chirps: List<Int> = [0, ticks_per_beat]
  var current = after_nudge(cricket, setting)
  movements.push(current)
  for tick in start + 1..trial_ticks {
    invariant current.is_stalled() == (setting == cricket.quiet_spot())
    invariant movements.size == tick and current == movements[tick - 1]
    invariant every chirp in chirps { 0 <= chirp < tick }

    // A running movement gains on its next chirp at every tick, so that chirp must come.
    invariant chirps.size > 2
      or current.is_stalled()
      or current.phase >= (tick - start - 1) * slowest_speed

    if current.advance(cricket.breed.twist) { chirps.push(tick) }
    movements.push(current)
  }

  Recording { movements, chirps }
}

pub fn outcome_of(cricket: Cricket, setting: Setting) -> Outcome {
  claim (result == :quiet) == (setting == cricket.quiet_spot())

  claim never panics

  // Going back from the last chirp by the shift lands on a click, and Shift's range makes that the
  // nearest one.
  spec chirps = record(cricket, setting).chirps
  claim if result is :shifted(shift) { (chirps[chirps.size - 1] - shift) % ticks_per_beat == 0 }

  measure(record(cricket, setting).chirps, nudge_tick(setting))
}

// The rhythm has settled by the last beat, so that beat repeats for as long as anyone listens.
fn looped(tick: Size) -> Size {
  claim result < trial_ticks

  if tick < trial_ticks { tick } else { trial_ticks - ticks_per_beat + tick % ticks_per_beat }
}

pub fn Recording.movement_at(self, tick: Size) -> Movement {
  claim if tick < trial_ticks { result == @movements[tick] }

  @movements[looped(tick)]
}

pub fn Recording.chirps_at(self, tick: Size) -> Bool {
  claim if tick < trial_ticks { result == @chirps.has(tick) }

  @chirps.has(looped(tick))
}

pub proof fn last_beat_repeats(recording: Recording, tick: Size) {
  require tick >= trial_ticks

  claim recording.chirps_at(tick) == recording.chirps_at(tick - ticks_per_beat)
  claim recording.movement_at(tick) == recording.movement_at(tick - ticks_per_beat)
}
