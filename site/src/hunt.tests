const tin = Cricket { breed: :tin, swing: 6, lever: 2 }
const miss = Setting { timing: 7, strength: 6 }
const spot = Setting { timing: 12, strength: 6 }

test "a nudge that's repeated is marked once" {
  var hunt = Hunt(tin)
  expect hunt.marks().is_empty()
  hunt.note(miss)
  hunt.note(miss)
  expect hunt.marks() == [Mark { setting: miss, outcome: :shifted(13) }]
  expect not hunt.is_won()
}

test "finding the spot ends the count and fills the chart" {
  var hunt = Hunt(tin)
  hunt.note(spot)
  hunt.note(miss)
  expect hunt.is_won() and hunt.tried == [spot]
  expect Set.of(hunt.marks().map(mark => mark.setting)).size == 240
  expect hunt.marks().filter(mark => mark.outcome == :quiet).map(mark => mark.setting) == [spot]
}
