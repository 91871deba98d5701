import math { tau }
import ./beat { all_settings, strengths, timings }
import ./cricket { Breed, hiding_at, hiding_places }
import ./outcome { shift_of }

fn shift_after(cricket: Cricket, setting: Setting) -> Int {
  :shifted(shift) = outcome_of(cricket, setting) else panic("the cricket fell quiet")
  shift
}

// The smooth version of this oscillator can be solved on paper. The nudge turns the dot through an
// angle, and the twist adds a further angle in proportion to the logarithm of its distance.
fn shift_on_paper(cricket: Cricket, setting: Setting) -> F64 {
  push = F64(setting.strength) / F64(cricket.swing)
  angle = tau * F64(cricket.lever - setting.timing) / 20.0
  (x, y) = (1.0 + push * angle.cos(), push * angle.sin())
  F64(cricket.breed.twist) * x.hypot(y).ln() / 2.0 - 100.0 * y.atan2(x) / tau
}

test "shifts that were worked out by hand" {
  cricket = Cricket { breed: :tin, swing: 6, lever: 2 }

  // With the swing, a nudge only widens it. Against it, one shrinks, cancels or reverses it.
  expect outcome_of(cricket, Setting { timing: 2, strength: 12 }) == :shifted(0)
  expect outcome_of(cricket, Setting { timing: 12, strength: 5 }) == :shifted(0)
  expect outcome_of(cricket, Setting { timing: 12, strength: 6 }) == :quiet
  expect outcome_of(cricket, Setting { timing: 12, strength: 7 }) == :shifted(50)

  // Across the swing, it turns the dot by 12.5 ticks, and the chirp comes on the next whole one.
  expect outcome_of(cricket, Setting { timing: 7, strength: 6 }) == :shifted(13)
  expect outcome_of(cricket, Setting { timing: 17, strength: 6 }) == :shifted(-12)
}

// The next two tests each run all 230,400 trials that the game has.
test "every measured shift is within 3% of a beat of the solution on paper" {
  set_time_limit(120s)
  breed = each(Breed.all)
  for place in 0..hiding_places {
    cricket = hiding_at(breed, place)
    for setting in all_settings() {
      if setting == cricket.quiet_spot() { continue }
      error = F64(shift_after(cricket, setting)) - shift_on_paper(cricket, setting)
      expect ((error + 50.0).floor_mod(100.0) - 50.0).abs() <= 3.0
    }
  }
}

test "the last beat has settled, so repeating it is the same as running on" {
  set_time_limit(120s)
  breed = each(Breed.all)
  for place in 0..hiding_places {
    cricket = hiding_at(breed, place)
    for setting in all_settings() {
      recording = record(cricket, setting)
      var current = recording.movement_at(699)
      for tick in 700..1000 {
        has_chirped = current.advance(breed.twist)
        expect has_chirped == recording.chirps_at(tick) and current == recording.movement_at(tick)
      }

      // So the chirp that's measured is the one that repeats.
      in_last_beat = recording.chirps.count(chirp => chirp >= 700)
      expect in_last_beat == if setting == cricket.quiet_spot() { 0 } else { 1 }
    }
  }
}

// The ring is two squares out. Any closer, and neighbors can differ by over half a beat, which
// leaves no way to tell which way round they went.
test "the shifts go once round the whole beat on a ring of squares about the spot" {
  cricket = hiding_at(each(Breed.all), each(0..hiding_places))
  spot = cricket.quiet_spot()
  side = [-2, -1, 0, 1]
  ring = side.map(n => (-2, n))
    + side.map(n => (n, 2))
    + side.map(n => (2, -n))
    + side.map(n => (-n, -2))
  shifts = ring.map(((later, harder)) => {
    timing = (spot.timing + later).floor_mod(timings)
    shift_after(cricket, Setting { timing, strength: spot.strength + harder })
  })

  var turned = 0
  for i, shift in shifts { turned += shift_of(shifts[(i + 1) % shifts.size] - shift) }
  expect turned == 100
}

test "an undisturbed cricket chirps on every click" (tick: u16) {
  expect undisturbed().chirps_at(tick) == (tick % 100 == 0)
}
