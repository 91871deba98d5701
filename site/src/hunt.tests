const tin = Cricket { breed: :tin, swing: 6, lever: 2 }
const miss = Setting { timing: 7, strength: 6 }
const spot = Setting { timing: 12, strength: 6 }

test "a nudge that's repeated is marked once" {
  var hunt = Hunt(tin)
  expect hunt.marks().is_empty()
  hunt.note(miss)
  hunt.note(miss)
  expect hunt.marks() == [Mark { setting: miss, outcome: :shifted(13) }]
  expect not hunt.is_won()
}

test "finding the spot ends the count and fills the chart" {
  var hunt = Hunt(tin)
  hunt.note(spot)
  hunt.note(miss)
  expect hunt.is_won() and hunt.tried == [spot]
  expect Set.of(hunt.marks().map(mark => mark.setting)).size == 240
  expect hunt.marks().filter(mark => mark.outcome == :quiet).map(mark => mark.setting) == [spot]
}

test "the best is the shortest hunt so far" {
  var hunt = Hunt(tin)
  expect hunt.best() is none
  for (misses, best) in [(2, 3), (4, 3), (1, 2)] {
    for timing in 0..misses { hunt.note(Setting { timing, strength: 1 }) }
    hunt.note(hunt.cricket.quiet_spot())
    expect hunt.best() == best
    hunt.wind_up(37)
  }
}

test "a hunt that's under way can't be wound up" {
  var hunt = Hunt(tin)
  hunt.note(miss)
  hunt.wind_up(37)
  expect hunt.cricket == tin and hunt.tried == [miss]
}

test "a peek costs only its own hunt's best" {
  var hunt = Hunt(tin)
  rounds: List<(Bool, Int, Int?)> = [(true, 0, none), (false, 2, some(3)), (true, 0, some(3))]
  for (peeks, misses, best) in rounds {
    if peeks { hunt.peek() }
    for timing in 0..misses { hunt.note(Setting { timing, strength: 1 }) }
    hunt.note(hunt.cricket.quiet_spot())
    expect hunt.best() == best
    hunt.wind_up(37)
  }
}

test "the lantern costs its own hunt's best even if it's put out, and winding up forgets it" {
  var hunt = Hunt(tin)
  hunt.note(miss)
  hunt.note(spot)
  hunt.wind_up(37)
  hunt.set_lantern(true)
  if each(false, true) { hunt.set_lantern(false) }
  hunt.note(hunt.cricket.quiet_spot())
  expect hunt.best() == 2
  hunt.wind_up(37)
  expect not hunt.is_lit and not hunt.has_used_lantern
  hunt.note(hunt.cricket.quiet_spot())
  expect hunt.best() == 1
}

test "the lantern is free once the winning nudge has been made" {
  var hunt = Hunt(tin)
  hunt.note(spot)
  hunt.set_lantern(true)
  expect hunt.without(spot).is_lit and hunt.best() == 1
}
