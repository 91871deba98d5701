import ./beat { all_settings }
import ./cricket { Breed, hiding_at, hiding_places }
import ./outcome { shift_of }

const midnight = Cricket { breed: :midnight, swing: 7, lever: 18 }

test "a quick trial gives the settled shift, and waits for a chirp that has it" {
  quick = nudged(midnight, Setting { timing: 8, strength: 6 }, length: :quick)
  expect quick.recording.chirps == [0, 100, 175, 240, 325, 422, 522, 622, 722]
  expect quick.stage_at(139) == :waiting and quick.stage_at(140) == :recovering
  expect quick.stage_at(499) == :recovering and quick.stage_at(500) == :over(:shifted(22))
}

test "a quick win stops the click after four beats" {
  quick = nudged(midnight, midnight.quiet_spot(), length: :quick)
  expect not quick.is_hushed_at(399) and quick.is_hushed_at(400)
}

// This runs all 230,400 trials that the game has.
test "every miss chirps again within four beats, and a quick one ends as soon as it has settled" {
  set_time_limit(120s)
  breed = each(Breed.all)
  for place in 0..hiding_places {
    cricket = hiding_at(breed, place)
    for setting in all_settings() {
      quick = nudged(cricket, setting, length: :quick)
      :over(:shifted(shift)) = quick.stage_at(quick.end_tick()) else {
        expect setting == cricket.quiet_spot() and quick.end_tick() == 400
        continue
      }

      chirps = quick.recording.chirps
      heard = chirps.count(chirp => chirp < 400)
      expect heard > 2
      expect shift_of(chirps[heard - 1] - shift).abs() <= if breed == :tin { 0 } else { 16 }
      expect shift_of(chirps[heard] - shift).abs() <= 3
      expect chirps.all(chirp => chirp < 550 or shift_of(chirp) == shift)
      expect quick.end_tick() == [400, 500, 600, 700].first_where(end => {
        chirps.last_where(chirp => chirp < end).map(shift_of) == shift
      })
    }
  }
}
