// Reasons from a chart's misses to where the spot could still be. It's told the breed and never the
// cricket, so it has no way to give away more than the chart does.
import ./beat { Setting, all_settings }
import ./cricket { Breed, Cricket, with_spot_at }
import ./forecast
import ./hunt { Hunt, Miss }
import ./outcome { Outcome, Shift, shift_of }
import ./trial { outcome_of }

// How far a shift may be from the one that's shown, which leaves some hunting to do.
const slack = 10

// `instead` is what that miss's nudge would have done with the spot on this square.
pub type Finding = possible | too_near_edge | ruled_out(miss: Miss, instead: Outcome)

// How well a won hunt was read.
pub type Review = pinned_down(nudges: Size) | found_among(places: Size)

fn fits(outcome: Outcome, shown: Shift) -> Bool {
  claim result == (outcome is :shifted(shift) and not (10 < (shift - shown).abs() < 90))

  outcome is :shifted(shift) and shift_of(shift - shown).abs() <= slack
}

// The table passes over the misses that fit, and only a real trial darkens a square. So the spot
// would glow even if the table were wrong.
fn rules_out(miss: Miss, suspect: Cricket) -> Bool {
  not fits(forecast.look_up(suspect, miss.setting), miss.shift)
    and not fits(outcome_of(suspect, miss.setting), miss.shift)
}

pub fn examine(breed: Breed, misses: [Miss], square: Setting) -> Finding {
  claim (result == :too_near_edge) == (square.strength is 1 | 2 | 11 | 12)

  // The reason that's given is on the chart, is true, and is enough.
  claim if result is :ruled_out(miss, instead) {
    misses.has(miss)
      and with_spot_at(breed, square) is some(suspect)
      and instead == outcome_of(suspect, miss.setting)
      and not fits(instead, miss.shift)
  }

  suspect = with_spot_at(breed, square) else return :too_near_edge
  miss = misses.first_where(it => rules_out(it, suspect)) else return :possible
  :ruled_out(miss, outcome_of(suspect, miss.setting))
}

// The squares that glow.
pub fn places_left(breed: Breed, misses: [Miss]) -> List<Setting> {
  claim every square: Setting {
    result.has(square) == (examine(breed, misses, square) == :possible)
  }

  narrowed(all_settings(), breed, misses)
}

fn narrowed(squares: [Setting], breed: Breed, misses: [Miss]) -> List<Setting> {
  squares.filter(square => examine(breed, misses, square) == :possible)
}

pub fn review(breed: Breed, misses: [Miss]) -> Review {
  claim match result {
    :pinned_down(nudges) => 0 < nudges <= misses.size
      and places_left(breed, misses[..nudges]).size == 1
      and every fewer in 1..nudges { places_left(breed, misses[..fewer]).size != 1 }
    :found_among(places) => places == places_left(breed, misses).size and places != 1
  }

  var left = places_left(breed, [])

  // There's more than one place to begin with.
  prove left.has(Setting { timing: 0, strength: 3 })
    and left.has(Setting { timing: 0, strength: 4 })
  for i, miss in misses {
    invariant left == places_left(breed, misses[..i]) and left.size != 1
    invariant every fewer in 1..=i { places_left(breed, misses[..fewer]).size != 1 }

    proof one_more_miss(breed, misses, i, all_settings())
    left = narrowed(left, breed, [miss])
    if left.size == 1 { return :pinned_down(i + 1) }
  }

  :found_among(left.size)
}

// Each miss has only to be tried against the places that the earlier ones left.
proof fn one_more_miss(breed: Breed, misses: [Miss], i: Int, squares: [Setting]) {
  require 0 <= i < misses.size

  claim narrowed(squares, breed, misses[..i + 1])
    == narrowed(narrowed(squares, breed, misses[..i]), breed, [misses[i]])

  if squares.size > 0 { one_more_miss(breed, misses, i, squares[..squares.size - 1]) }
}

pub proof fn the_spot_always_glows(search: Hunt) {
  claim places_left(search.cricket.breed, search.misses()).has(search.cricket.quiet_spot())
}

// The breed and the misses are all that the lantern is told.
pub proof fn the_same_chart_tells_it_the_same(one: Hunt, other: Hunt) {
  require not one.is_won() and not other.is_won() and one.marks() == other.marks()

  claim one.misses() == other.misses()
}

// A result that was kept back may arrive after a later one of another tab's, so order doesn't
// count.
pub proof fn a_dark_square_stays_dark(breed: Breed, earlier: [Miss], later: [Miss]) {
  require every miss in earlier { later.has(miss) }

  claim every square in places_left(breed, later) { places_left(breed, earlier).has(square) }
}
