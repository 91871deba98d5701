test "a new shelf hides its spots in different places" {
  spots = List.filled_by(50, seed => Shelf(seed).current().cricket.quiet_spot())
  expect Set.of(spots).size > 30
}

test "a trial of a cricket that has since been wound up is dropped" (seed: Int, shuffle: Shuffle) {
  var shelf = Shelf(seed)
  before = shelf.current().cricket
  shelf.note(before, before.quiet_spot())
  expect shelf.still_chirping() == :copper
  shelf.wind_up(:tin, shuffle)
  shelf.note(before, Setting { timing: 0, strength: 1 })
  expect shelf.current().tried.is_empty() and shelf.still_chirping() == :tin
}
