// What's being played: a trial, or a cricket that has been left alone.
import ./beat { Setting, ticks_per_beat }
import ./cricket { Cricket }
import ./outcome { Outcome, measure, shift_of }
import ./trial { Recording, outcome_of, trial_beats }

// How soon the verdict may come. A twisted cricket may not have settled in four beats, so a quick
// trial is still recorded and measured in full, and waits for a chirp that bears the verdict out.
pub table Length | least_beats: Size {
  full           | trial_beats
  quick          | 4
}

pub type Playback {
  pub readonly cricket: Cricket,
  pub readonly setting: Setting?,
  pub readonly recording: Recording,
  pub readonly length: Length,
  beats: Size,
}
  // What's drawn and heard is the very trial that the chart measures for this square.
  claim if @setting is some(setting) {
    @recording == trial.record(@cricket, setting)
  } else {
    @recording == trial.undisturbed()
  }
  // A trial lasts for the fewest whole beats that show its outcome, and that its length allows.
  claim (if @length == :quick { 4 } else { 8 }) <= @beats <= 8
  claim if @setting is some(setting) {
    shows_outcome(@recording, setting, @beats) and every fewer in @length.least_beats..@beats {
      not shows_outcome(@recording, setting, fewer)
    }
  }

pub type Stage = idle | waiting | recovering | over(Outcome)

pub fn Stage.is_under_way(self) -> Bool { self is :waiting | :recovering }

pub fn left_alone(cricket: Cricket) -> Playback {
  claim result.cricket == cricket and result.setting is none

  Playback {
    cricket,
    setting: none,
    recording: trial.undisturbed(),
    length: :full,
    beats: trial_beats,
  }
}

pub fn nudged(cricket: Cricket, setting: Setting, length: Length = :full) -> Playback {
  claim result.cricket == cricket and result.setting == setting and result.length == length

  recording = trial.record(cricket, setting)
  var beats = length.least_beats
  while not shows_outcome(recording, setting, beats) { beats += 1 }
  Playback { cricket, setting, recording, length, beats }
}

// Whether the chirps of the first few beats measure the same as those of the whole recording.
fn shows_outcome(recording: Recording, setting: Setting, beats: Size) -> Bool {
  // Playback's claim of the fewest beats rests on this, so here's what it means for a miss.
  claim if measure(recording.chirps, trial.nudge_tick(setting)) is :shifted(shift) {
    result
      == (recording.chirps.filter(chirp => chirp < 100 * beats).last() is some(last)
        and last > trial.nudge_tick(setting)
        and shift_of(last) == shift)
  }

  nudged_at = trial.nudge_tick(setting)
  heard = recording.chirps.filter(chirp => chirp < beats * ticks_per_beat)
  measure(heard, nudged_at) == measure(recording.chirps, nudged_at)
}

pub fn Playback.tick_ms(self) -> F64 {
  // A tick is one percent of this breed's own beat.
  claim (100.0 * result - F64(@cricket.breed.beat_ms)).abs() <= 1e-9

  F64(@cricket.breed.beat_ms) / F64(ticks_per_beat)
}

pub fn Playback.nudge_tick(self) -> Size? { trial.nudge_tick(try @setting) }

pub fn Playback.end_tick(self) -> Size {
  // Only a quick miss can vary.
  claim result is 400 | 500 | 600 | 700 | 800
  claim if @length == :full { result == 800 }
  claim if @length == :quick and @setting == @cricket.quiet_spot() { result == 400 }

  @beats * ticks_per_beat
}

pub fn Playback.stage_at(self, tick: Size) -> Stage {
  claim (result == :idle) == (@setting is none)

  // The verdict comes when the trial ends, and it's the outcome that the chart gets.
  claim if @setting is some(setting) {
    (result == :waiting) == (tick < trial.nudge_tick(setting))
      and (result == :over(outcome_of(@cricket, setting))) == (tick >= @end_tick())
      and result.is_under_way() == (tick < @end_tick())
  }

  nudged_at = @nudge_tick() else return :idle
  if tick < nudged_at { return :waiting }
  if tick < @end_tick() { :recovering } else { :over(measure(@recording.chirps, nudged_at)) }
}

// The chirps that the tape has by this tick. Its pen stops when the trial ends.
pub fn Playback.taped_chirps(self, tick: Size) -> List<Int> {
  // Whenever a miss's verdict shows, the last of them has that very shift.
  claim if @stage_at(tick) is :over(:shifted(shift)) {
    result.last() is some(last) and shift_of(last) == shift
  }

  @recording.chirps.filter(chirp => chirp <= tick and chirp < @end_tick())
}

// The metronome runs to the end of the trial, in case the cricket recovers, and then stops too.
pub fn Playback.is_hushed_at(self, tick: Size) -> Bool {
  claim result == (tick >= @end_tick() and @setting == @cricket.quiet_spot())

  @stage_at(tick) == :over(:quiet)
}
