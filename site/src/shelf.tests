test "a save is refused if a nudge is off the chart, is repeated or follows the win" {
  var shelf = Shelf(1)
  spot = shelf.current().cricket.quiet_spot()
  shelf.note(shelf.current().cricket, Setting { timing: 0, strength: 1 })
  good = json.encode(shelf)
  miss = `{"timing":0,"strength":1}`
  expect json.try_decode<Shelf>(good) == shelf
  bad = each(
    `{"timing":20,"strength":1}`,
    `{"timing":0,"strength":0}`,
    `{"timing":0.5,"strength":1}`,
    "{miss},{miss}",
    "{json.encode(spot)},{miss}",
  )

  expect json.try_decode<Shelf>(good.replace(miss, bad)) is none
  expect json.try_decode<Shelf>(good.replace("jade", "tin")) is none
}

test "a new shelf hides its spots in different places" {
  spots = List.filled_by(50, seed => Shelf(seed).current().cricket.quiet_spot())
  expect Set.of(spots).size > 30
}

test "a trial of a cricket that has since been wound up is dropped" (seed: Int, shuffle: Shuffle) {
  var shelf = Shelf(seed)
  before = shelf.current().cricket
  shelf.note(before, before.quiet_spot())
  expect shelf.still_chirping() == :copper
  shelf.wind_up(:tin, shuffle)
  shelf.note(before, Setting { timing: 0, strength: 1 })
  expect shelf.current().tried.is_empty() and shelf.still_chirping() == :tin
}
