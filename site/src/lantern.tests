import random
import ./cricket { hiding_at, hiding_places }

const tin = Cricket { breed: :tin, swing: 6, lever: 2 }
const midnight = Cricket { breed: :midnight, swing: 7, lever: 18 }

fn at(percent: Int, strength: Int) -> Setting { Setting { timing: percent / 5, strength } }

fn misses_of(toy: Cricket, nudges: [Setting]) -> List<Miss> {
  var search = Hunt(toy)
  for setting in nudges { search.note(setting) }
  search.misses()
}

test "each of Tin's misses leaves fewer places" {
  misses = misses_of(tin, [at(35, 6), at(55, 6), at(75, 9)])
  expect List.filled_by(4, count => places_left(:tin, misses[..count]).size) == [160, 62, 24, 10]
}

test "a shift that's 10 points away fits, and one that's 11 away doesn't" {
  misses = misses_of(tin, [at(35, 6)])
  expect examine(:tin, misses, at(40, 6)) == :possible
  expect examine(:tin, misses, at(50, 4)) == :ruled_out(misses[0], :shifted(24))
}

test "the distance is the shorter way round the wheel" {
  misses = misses_of(midnight, [at(45, 5)])
  expect misses == [Miss { setting: at(45, 5), shift: -47 }]
  expect examine(:midnight, misses, at(70, 3)) == :possible
  expect examine(:midnight, misses, at(90, 3)) == :ruled_out(misses[0], :shifted(42))
}

// The lantern's rule as README.md gives it, with a real trial for each miss and no table.
fn plainly_examine(suspect: Cricket, misses: [Miss]) -> Finding {
  for miss in misses {
    :shifted(shift) = outcome_of(suspect, miss.setting) else return :ruled_out(miss, :quiet)
    apart = (shift - miss.shift).abs()
    if min(apart, 100 - apart) > 10 { return :ruled_out(miss, :shifted(shift)) }
  }

  :possible
}

test "every square is explained, and the hunt reviewed, as the plain rule has it" {
  (breed, length) = (each(Breed.all), each(0, 1, 2, 3, 5, 8, 30, 239))
  var rng = random.new(1000 * Int(breed) + length)
  toy = hiding_at(breed, rng.below(hiding_places))
  var nudges = all_settings().filter(setting => setting != toy.quiet_spot())
  rng.shuffle(edit nudges)
  misses = misses_of(toy, nudges[..length])
  var glowing = Set<Setting>(), last_needed = 0
  for place in 0..hiding_places {
    suspect = hiding_at(breed, place)
    finding = plainly_examine(suspect, misses)
    expect examine(breed, misses, suspect.quiet_spot()) == finding
    if finding == :possible { glowing.add(suspect.quiet_spot()) }
    if finding is :ruled_out(miss, _) {
      last_needed = max(last_needed, 1 + (misses.find(miss) else panic("it's one of the misses")))
    }
  }

  left = places_left(breed, misses)
  expect left.size == glowing.size and Set.of(left) == glowing and left.has(toy.quiet_spot())
  expect review(breed, misses)
    == if glowing.size == 1 { :pinned_down(last_needed) } else { :found_among(glowing.size) }
}
