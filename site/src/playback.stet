// What's being played: a trial, or a cricket that has been left alone.
import ./beat { Setting, ticks_per_beat }
import ./cricket { Cricket }
import ./outcome { Outcome, measure }
import ./trial { Recording, trial_ticks }

pub type Playback {
  pub readonly cricket: Cricket,
  pub readonly setting: Setting?,
  pub readonly recording: Recording,
}

pub type Stage = idle | waiting | recovering | over(Outcome)

pub fn Stage.is_under_way(self) -> Bool { self is :waiting | :recovering }

pub fn left_alone(cricket: Cricket) -> Playback {
  Playback { cricket, setting: none, recording: trial.undisturbed() }
}

pub fn nudged(cricket: Cricket, setting: Setting) -> Playback {
  Playback { cricket, setting, recording: trial.record(cricket, setting) }
}

pub fn Playback.tick_ms(self) -> F64 { F64(@cricket.breed.beat_ms) / F64(ticks_per_beat) }

pub fn Playback.nudge_tick(self) -> Size? { trial.nudge_tick(try @setting) }

pub fn Playback.stage_at(self, tick: Size) -> Stage {
  nudged_at = @nudge_tick() else return :idle
  if tick < nudged_at { return :waiting }
  if tick < trial_ticks { :recovering } else { :over(measure(@recording.chirps, nudged_at)) }
}

// The metronome runs to the end of the trial, in case the cricket recovers, and then stops too.
pub fn Playback.is_hushed_at(self, tick: Size) -> Bool { @stage_at(tick) == :over(:quiet) }
