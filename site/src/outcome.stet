// What a nudge did, as measured from the chirps alone.
import ./beat { ticks_per_beat }

pub const half_beat = ticks_per_beat / 2

// How many ticks after the nearest click a chirp comes. It's negative if the chirp is ahead.
pub type Shift = Int where -half_beat < it <= half_beat

pub type Outcome = quiet | shifted(Shift)

pub fn shift_of(chirp: Int) -> Shift {
  claim (chirp - result) % ticks_per_beat == 0

  after_click = chirp.floor_mod(ticks_per_beat)
  if after_click > half_beat { after_click - ticks_per_beat } else { after_click }
}

// Goes by the last chirp, which has had the longest to settle.
pub fn measure(chirps: [Int], nudge_tick: Int) -> Outcome {
  last = chirps.last() else return :quiet
  if last <= nudge_tick { :quiet } else { :shifted(shift_of(last)) }
}
