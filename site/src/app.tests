// Whole hunts, from hiding the spots to hushing the last cricket.
import test_tabs { css, open_tab }
import ./player { Earplugs, choose, saved_spot, text_of, tile, try_nudge }
import ./setup { hunt_for, open_game }

with test_tabs, Speaker = Earplugs {}

test "a hushed cricket stays hushed until it's wound up, and then its spot has moved" {
  tab = open_game()
  try_nudge(tab, 7, 6)
  try_nudge(tab, 12, 6)
  tab.reload()
  expect text_of(tab, "#verdict") == "Quiet, at last."
  expect text_of(tab, ".controls b") == "60% | 6"
  tab.click("Wind it up")
  expect tab.count(css(".tile")) == 0 and text_of(tab, "#verdict") == "Chirp. Chirp. Chirp."
  try_nudge(tab, 12, 6)
  expect tab.count(css(".tile")) == 1
  expect text_of(tab, "[aria-selected=true]") == "Tin Best: 2 nudges"
}

test "each new player gets spots of their own" {
  spots = ["ann", "bo", "cy", "di"].map(name => {
    tab = open_tab("/", browser: name)
    try_nudge(tab, 0, 1)
    saved_spot(tab, :tin)
  })

  expect Set.of(spots).size > 1
}

test "winding up doesn't always move a spot to the same place" {
  spots = List.filled_by(4, _ => {
    tab = open_game()
    try_nudge(tab, 12, 6)
    tab.click("Wind it up")
    spot = saved_spot(tab, :tin)
    tab.close()
    spot
  })

  expect Set.of(spots).size > 1
}

test "the longest hunt gives nothing away, and can be won on the last square" {
  tab = open_game(hunts: [hunt_for(:tin).with_every_miss()])
  expect tab.count(css(".tile")) == 239 and tab.count(tile(12, 6)) == 0
  expect not tab.is_visible(css("#works"))
  try_nudge(tab, 12, 6)
  expect text_of(tab, "[aria-selected=true]") == "Tin Best: 240 nudges"
}

test "the hint is about the cricket that's out" {
  tab = open_game()
  for breed in ["Copper", "Brass", "Jade", "Garnet", "Midnight", "Tin"] {
    choose(tab, breed)
    expect text_of(tab, "#advice").contains(breed)
  }
}

test "hushing all six ends the night" {
  tab = open_game()
  for (timing, strength) in [(12, 6), (0, 3), (19, 10), (10, 9), (5, 4)] {
    try_nudge(tab, timing, strength)
    tab.click("Next cricket")
  }

  try_nudge(tab, 8, 7)
  expect text_of(tab, "#advice").starts_with("All six are hushed")
  expect not tab.is_visible("Next cricket")
}
