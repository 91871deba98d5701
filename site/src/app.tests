import test_tabs { css, open_tab, wait }
import ./player { Earplugs, choose, saved_spot, start_nudge, text_of, tile, try_nudge }
import ./setup { hunt_for, open_game }

with test_tabs, Speaker = Earplugs {}

test "choosing the cricket that's already out doesn't disturb its trial" {
  tab = open_game()
  start_nudge(tab, 7, 6)
  wait(2s)
  choose(tab, "Tin")
  expect text_of(tab, "#verdict") == "Listen…"
}

test "a hushed cricket stays hushed until it's wound up, and then its spot has moved" {
  tab = open_game()
  try_nudge(tab, 7, 6)
  try_nudge(tab, 12, 6)
  tab.reload()
  expect text_of(tab, "#verdict") == "Quiet, at last."
  expect text_of(tab, ".controls b") == "60% | 6"
  tab.click("Wind it up")
  expect tab.count(css(".tile")) == 0 and text_of(tab, "#verdict") == "Chirp. Chirp. Chirp."
  try_nudge(tab, 12, 6)
  expect tab.count(css(".tile")) == 1
  expect text_of(tab, "[aria-selected=true]") == "Tin Best: 2 nudges"
}

test "each new player gets spots of their own" {
  spots = ["ann", "bo", "cy", "di"].map(name => {
    tab = open_tab("/", browser: name)
    try_nudge(tab, 0, 1)
    saved_spot(tab, :tin)
  })

  expect Set.of(spots).size > 1
}

test "winding up doesn't always move a spot to the same place" {
  spots = List.filled_by(4, _ => {
    tab = open_game()
    try_nudge(tab, 12, 6)
    tab.click("Wind it up")
    spot = saved_spot(tab, :tin)
    tab.close()
    spot
  })

  expect Set.of(spots).size > 1
}

test "the longest hunt gives nothing away, and can be won on the last square" {
  tab = open_game(hunts: [hunt_for(:tin).with_every_miss()])
  expect tab.count(css(".tile")) == 239 and tab.count(tile(12, 6)) == 0
  expect not tab.is_visible(css("#works"))
  try_nudge(tab, 12, 6)
  expect text_of(tab, "[aria-selected=true]") == "Tin Best: 240 nudges"
}

test "the hint is about the cricket that's out" {
  tab = open_game()
  for breed in ["Copper", "Brass", "Jade", "Garnet", "Midnight", "Tin"] {
    choose(tab, breed)
    expect text_of(tab, "#advice").contains(breed)
  }
}

test "hushing all six ends the night" {
  tab = open_game()
  for (timing, strength) in [(12, 6), (0, 3), (19, 10), (10, 9), (5, 4)] {
    try_nudge(tab, timing, strength)
    tab.click("Next cricket")
  }

  try_nudge(tab, 8, 7)
  expect text_of(tab, "#advice").starts_with("All six are hushed")
  expect not tab.is_visible("Next cricket")
}

test "the page fits a small phone, before and after a win" {
  tab = open_game()
  tab.resize(340, 700)
  tab.click("Peek inside")
  expect not tab.overflows_horizontally(css("html, .panel"))
  try_nudge(tab, 12, 6)
  expect not tab.overflows_horizontally(css("html, .panel"))
}

test "a phone shows a cricket's best" {
  tab = open_game()
  tab.resize(390, 800)
  try_nudge(tab, 12, 6)
  expect tab.is_visible("Best: 1 nudge")
}

test "a narrow screen says all that a wide one does" {
  tab = open_game()
  try_nudge(tab, 12, each(5, 6))
  if each(false, true) { tab.click("Peek inside") }
  tab.resize(1280, 800)
  wide = tab.screen()
  for width in [860, 560, 340] {
    tab.resize(width, 700)
    expect tab.screen() == wide
  }
}

test "the chart stays put while trials come and go" {
  tab = open_game()
  tab.resize(each(900, 1280), 800)
  before = tab.bounding_box(css("#chart"))
  start_nudge(tab, 7, 6)
  wait(1200ms)
  expect tab.bounding_box(css("#chart")) == before
  tab.click("Skip to the result")
  expect tab.bounding_box(css("#chart")) == before
}

test "the Tab key goes on from where a button was, once that button has gone" {
  tab = open_game()
  start_nudge(tab, 12, 6)
  tab.press_in("Skip to the result", "enter")
  expect tab.is_focused(css(".reading .words"))
  tab.press("tab")
  expect tab.is_focused("Next cricket")
  tab.press_in("Wind it up", "enter")
  expect tab.is_focused(css(".heading"))
  tab.press("tab")
  expect tab.is_focused(css("#chart"))
}

test "the focus stays on the page when a notice is dismissed, or a win takes the lantern away" {
  tab = open_game()
  start_nudge(tab, 12, 6)
  tab.focus("Light the lantern")
  wait(7s)
  expect tab.is_focused(css(".lantern"))
  tab.store(:local, "shelf", "damaged")
  tab.press_in("Dismiss", "enter")
  expect tab.is_focused(css("main"))
}
