// Where each moving part of the picture is at a given tick. Angles are in degrees.
import math { pi }
import ./beat { ticks_per_beat }
import ./playback { Playback }
import ./trial

// How long a chirp's rings take to spread, and the mallet to draw back and to fall.
const ring_ticks = 45
const draw_ticks = 60.0
const fall_ticks = 8.0

pub data Pose { rock: F64, bob: F64, wing: F64, works: F64, rings: F64? }

pub fn of_cricket(playback: Playback, tick: Size) -> Pose {
  movement = playback.recording.movement_at(tick)
  (across, up) = movement.position()
  rings = ring_spread(playback, tick)
  Pose {
    rock: 1.6 * across,
    bob: 2.0 * up,
    wing: rings.map(spread => 20.0 * (1.0 - spread)) else 0.0,
    works: 360.0 * movement.turn(),
    rings,
  }
}

// This goes from 0 to 1 after each chirp, and is none the rest of the time.
fn ring_spread(playback: Playback, tick: Size) -> F64? {
  for age in 0..min(ring_ticks, tick + 1) {
    if playback.recording.chirps_at(tick - age) { return F64(age) / F64(ring_ticks) }
  }

  none
}

// The mallet draws back further for a harder nudge, and lands on the nudge's own tick.
pub fn of_mallet(playback: Playback, tick: Size) -> F64 {
  setting = playback.setting else return 0.0
  ticks_left = F64(trial.nudge_tick(setting)) - F64(tick)
  raised = min(F64(tick) / draw_ticks, ticks_left / fall_ticks).clamp(0.0, 1.0)
  raised * (3.0 + 1.5 * F64(setting.strength))
}

// The metronome clicks as its arm passes upright.
pub fn of_metronome(playback: Playback, tick: Size) -> F64 {
  if playback.is_hushed_at(tick) { return 0.0 }
  24.0 * (pi * F64(tick % (2 * ticks_per_beat)) / F64(ticks_per_beat)).sin()
}
