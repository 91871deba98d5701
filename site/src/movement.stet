// The clockwork. Picture a dot that circles a ring once a beat, with a chirp at each pass of the
// top. A nudge knocks the dot off the ring, and the spring draws it back, unless it has landed in
// the very middle. There the swing is too small to work the escapement, and friction stops it.
import math { tau }
import ./beat { Setting, Timing, ticks_per_beat, timings }
import ./cricket { Cricket, Twist }

// Whole numbers keep the clockwork exact, so lengths and fractions are in thousandths.
const unit = 1000
const settled_energy = unit * unit
const stall_radius = 50
const stall_energy = stall_radius * stall_radius
const full_turn = ticks_per_beat * unit

// However twisted it is, a running movement keeps a fifth of its speed.
pub const slowest_speed = unit / 5

// The most that the spring changes the energy by in one tick.
const recovery_percent = 4

// No nudge throws the dot as far as this, and the limit keeps the arithmetic from overflowing.
pub type Energy = Int where 0 <= it <= 50 * settled_energy
pub type Phase = Int where 0 <= it < full_turn

// `energy` is the square of the dot's distance from the middle, and `phase` is how far round it is.
pub data Movement { energy: Energy, phase: Phase }

// The settled rhythm, which chirps on every click.
pub fn settled_at(tick: Size) -> Movement {
  Movement { energy: settled_energy, phase: tick % ticks_per_beat * unit }
}

pub fn Movement.is_stalled(self) -> Bool { @energy < stall_energy }

// The size of the swing, which is 1 in the settled rhythm.
pub fn Movement.size(self) -> F64 { F64(@energy).sqrt() / F64(unit) }

// How far round the dot is, from 0 to 1.
pub fn Movement.turn(self) -> F64 { F64(@phase) / F64(full_turn) }

// Where the dot is: how far to the right of the middle, and how far above it.
pub fn Movement.position(self) -> (F64, F64) {
  angle = tau * @turn()
  (@size() * angle.sin(), @size() * angle.cos())
}

// Runs for one tick, and returns whether the cricket chirped.
pub fn Movement.advance(edit self, twist: Twist) -> Bool {
  claim @is_stalled() == (old self).is_stalled()
  claim if @is_stalled() { not result } else { result or @phase >= old @phase + slowest_speed }

  // It chirps just when the dot passes the top, where the phase starts again from 0.
  claim result == (@phase < old @phase)

  if @is_stalled() {
    @energy /= 2
    return false
  }

  // This is nearly 1000 for a tiny swing, 0 for a settled one, and negative for a wild one.
  slack = (settled_energy - @energy) * unit / (settled_energy + @energy)
  @energy += @energy * slack * recovery_percent / (100 * unit)
  reached = @phase + unit + slack * twist / 100
  @phase = reached % full_turn
  reached >= full_turn
}

// The movement one tick later, for claims to use.
pub fn Movement.advanced(self, twist: Twist) -> Movement {
  var next = copy self
  _ = next.advance(twist)
  next
}

// The settled rhythm is what the clockwork does by itself, and it passes the top only on a click.
pub proof fn stays_settled(tick: Size, twist: Twist) {
  require tick > 0

  claim settled_at(tick - 1).advanced(twist) == settled_at(tick)
  claim (settled_at(tick).phase < settled_at(tick - 1).phase) == (tick % ticks_per_beat == 0)
}

// Where a nudge leaves the settled movement. The lever always pushes the same way, so the timing
// decides whether that's with the swing, across it or against it.
pub fn after_nudge(cricket: Cricket, setting: Setting) -> Movement {
  claim result.is_stalled() == (setting == cricket.quiet_spot())

  push = setting.strength * unit / cricket.swing
  angle = (cricket.lever - setting.timing).floor_mod(timings)
  outward = unit + push * cosine(angle) / unit
  forward = push * sine(angle) / unit
  radians = F64(forward).atan2(F64(outward))
  turn = (radians / tau * F64(full_turn)).round().to_int_clamped(-full_turn / 2, full_turn / 2)
  Movement {
    energy: outward * outward + forward * forward,
    phase: (setting.percent() * unit + turn).floor_mod(full_turn),
  }
}

// An angle is in steps of timing, which are 18 degrees each.
table cosine(angle: Timing) -> Int {
  0       => 1000
  1 or 19 => 951
  2 or 18 => 809
  3 or 17 => 588
  4 or 16 => 309
  5 or 15 => 0
  6 or 14 => -309
  7 or 13 => -588
  8 or 12 => -809
  9 or 11 => -951
  else    => -1000
}

fn sine(angle: Timing) -> Int { cosine((angle - timings / 4).floor_mod(timings)) }
