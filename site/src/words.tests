// The hints have to be true of every cricket that they're shown for.
import ./beat { all_settings }
import ./cricket { hiding_at, hiding_places }
import ./movement
import ./outcome { shift_of }
import ./trial { outcome_of }

test "Tin's arrows never lean away from its spot, going the short way round" {
  tin = hiding_at(:tin, each(0..hiding_places))
  for setting in all_settings() {
    :shifted(shift) = outcome_of(tin, setting) else continue
    match (tin.quiet_spot().timing - setting.timing).floor_mod(20) {
      0 => expect shift == (if setting.strength < tin.swing { 0 } else { 50 })
      1..=9 => expect shift >= 0
      10 => expect shift == 0
      else => expect shift <= 0
    }
  }
}

test "Copper hurries when its swing is small, and Brass dawdles" {
  place = each(0..hiding_places)
  shrink = hiding_at(:copper, place).quiet_spot().moved(harder: -1)
  expect outcome_of(hiding_at(:copper, place), shrink) is :shifted(-49..=-1)
  expect outcome_of(hiding_at(:brass, place), shrink) is :shifted(1..=49)
}

test "Jade's color changes fastest next to its spot" {
  jade = hiding_at(:jade, each(0..hiding_places))
  spot = jade.quiet_spot()
  var fastest_nearby = 0, fastest_elsewhere = 0
  for setting in all_settings() {
    :shifted(shift) = outcome_of(jade, setting) else continue
    is_nearby = (setting.timing - spot.timing).floor_mod(20) is 0 | 1 | 19
      and (setting.strength - spot.strength).abs() <= 1

    for neighbor in [setting.moved(later: 1), setting.moved(harder: 1)] {
      :shifted(other) = outcome_of(jade, neighbor) else continue
      edit fastest = if is_nearby { fastest_nearby } else { fastest_elsewhere }
      fastest = max(fastest, shift_of(other - shift).abs())
    }
  }

  expect fastest_nearby > fastest_elsewhere
}

test "a nudge that leaves Garnet under a third of its swing is close to the spot" {
  garnet = hiding_at(:garnet, each(0..hiding_places))
  spot = garnet.quiet_spot()
  for setting in all_settings() {
    if movement.after_nudge(garnet, setting).size() > 0.33 { continue }
    expect (setting.timing - spot.timing).floor_mod(20) is 0 | 1 | 19
    expect (setting.strength - spot.strength).abs() <= 3
  }
}

expect against_click(-10, :garnet) == "now chirps 62 ms before each click"
expect against_click(0, :garnet) == "chirps right on the click again"
expect against_click(50, :garnet) == "now chirps midway between the clicks"
expect of_review(:pinned_down(1)) == "Your results had pinned it down after 1 nudge."
