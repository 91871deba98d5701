// Time, and the settings that a player can choose. The reference click sounds at tick 0 and then
// once a beat, so a tick is one percent of a beat.
import json { Json }

pub const ticks_per_beat = 100
pub const timings = 20
pub const strengths = 12
pub const ticks_per_timing = ticks_per_beat / timings

pub type Timing = Int where 0 <= it < timings
pub type Strength = Int where 1 <= it <= strengths

// One nudge, which is also one square of the chart.
pub data Setting is Json { timing: Timing, strength: Strength }

// How far through the beat the nudge comes.
pub fn Setting.percent(self) -> Int { @timing * ticks_per_timing }

pub fn all_settings() -> List<Setting> {
  claim result.size == timings * strengths
  claim every setting: Setting { result.has(setting) }

  var settings = List<Setting>()
  for timing in 0..timings {
    for strength in 1..=strengths { settings.push(Setting { timing, strength }) }
  }

  settings
}

// Timing wraps round, since the end of one beat is the start of the next.
pub fn Setting.moved(self, later: Int = 0, harder: Int = 0) -> Setting {
  Setting {
    timing: (@timing + later).floor_mod(timings),
    strength: (@strength + harder).clamp(1, strengths),
  }
}
