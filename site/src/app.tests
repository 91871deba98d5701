import json
import test_tabs { css, open_blank_tab, open_tab, wait }
import ./player { Earplugs, choose, saved_shelf, saved_spot, start_nudge, text_of, tile, try_nudge }
import ./setup { hunt_for, open_game }

with test_tabs, Speaker = Earplugs {}

test "each cricket keeps its own chart, through a switch in mid-trial and a reload" {
  tab = open_game()
  start_nudge(tab, 7, 6)
  choose(tab, "Jade")
  wait(7s)
  expect tab.count(css(".tile")) == 0 and text_of(tab, "#verdict") == "Chirp. Chirp. Chirp."
  tab.reload()
  expect tab.name_of(css("#scene")) == "The jade cricket, chirping on a windowsill"
  choose(tab, "Tin")
  expect tab.name_of(tile(7, 6)) == "Timing 35%, strength 6: 13% behind"
}

test "choosing the cricket that's already out doesn't disturb its trial" {
  tab = open_game()
  start_nudge(tab, 7, 6)
  wait(2s)
  choose(tab, "Tin")
  expect text_of(tab, "#verdict") == "Listen…"
}

test "a hushed cricket stays hushed until it's wound up, and then its spot has moved" {
  tab = open_game()
  try_nudge(tab, 7, 6)
  try_nudge(tab, 12, 6)
  tab.reload()
  expect text_of(tab, "#verdict") == "Quiet, at last."
  expect text_of(tab, ".controls b") == "60% | 6"
  tab.click("Wind it up")
  expect tab.count(css(".tile")) == 0 and text_of(tab, "#verdict") == "Chirp. Chirp. Chirp."
  try_nudge(tab, 12, 6)
  expect tab.count(css(".tile")) == 1
  expect text_of(tab, "[aria-selected=true]") == "Tin Best: 2 nudges"
}

test "each new player gets spots of their own" {
  spots = ["ann", "bo", "cy", "di"].map(name => {
    tab = open_tab("/", browser: name)
    try_nudge(tab, 0, 1)
    saved_spot(tab, :tin)
  })

  expect Set.of(spots).size > 1
}

test "winding up doesn't always move a spot to the same place" {
  spots = List.filled_by(4, _ => {
    tab = open_game()
    try_nudge(tab, 12, 6)
    tab.click("Wind it up")
    spot = saved_spot(tab, :tin)
    tab.close()
    spot
  })

  expect Set.of(spots).size > 1
}

test "the longest hunt gives nothing away, and can be won on the last square" {
  tab = open_game(hunts: [hunt_for(:tin).with_every_miss()])
  expect tab.count(css(".tile")) == 239 and tab.count(tile(12, 6)) == 0
  expect not tab.is_visible(css("#works"))
  try_nudge(tab, 12, 6)
  expect text_of(tab, "[aria-selected=true]") == "Tin Best: 240 nudges"
}

test "the hint is about the cricket that's out" {
  tab = open_game()
  for breed in ["Copper", "Brass", "Jade", "Garnet", "Midnight", "Tin"] {
    choose(tab, breed)
    expect text_of(tab, "#advice").contains(breed)
  }
}

test "hushing all six ends the night" {
  tab = open_game()
  for (timing, strength) in [(12, 6), (0, 3), (19, 10), (10, 9), (5, 4)] {
    try_nudge(tab, timing, strength)
    tab.click("Next cricket")
  }

  try_nudge(tab, 8, 7)
  expect text_of(tab, "#advice").starts_with("All six are hushed")
  expect not tab.is_visible("Next cricket")
}

test "two tabs that nudge at once share one chart" {
  (first, second) = (open_game(), open_tab("/"))
  start_nudge(first, 7, 6)
  start_nudge(second, 17, 6)
  wait(7s)
  expect text_of(first, "#count") == "2 nudges" and text_of(second, "#count") == "2 nudges"
}

test "a new player's first nudge isn't lost to a second tab that they open meanwhile" {
  first = open_tab("/")
  start_nudge(first, 3, 1)
  first.hide()
  second = open_tab("/")
  try_nudge(second, 8, 1)
  first.show()
  wait(7s)
  expect text_of(first, "#count") == "2 nudges" and text_of(second, "#count") == "2 nudges"
}

// A browser has no lock on its storage, so if several tabs answered with a save, one would be lost.
test "tabs in mid-trial save nothing when another picks a cricket, and their nudges count" {
  (first, second) = (open_game(), open_tab("/"))
  start_nudge(first, 3, 1)
  start_nudge(second, 8, 1)
  var from_third = saved_shelf(first)
  from_third.choose(:jade)
  first.store(:local, "shelf", json.encode(from_third))
  wait(1s)
  expect saved_shelf(first) == from_third
  choose(first, "Tin")
  expect text_of(first, "#count") == "2 nudges"
}

test "a winning nudge isn't lost to a reload before its verdict" {
  tab = open_game()
  start_nudge(tab, 12, 6)
  wait(6s)
  tab.reload()
  expect text_of(tab, "[aria-selected=true]") == "Tin Best: 1 nudge"
}

test "a trial is abandoned if another tab winds its cricket up" {
  (first, second) = (open_game(), open_tab("/"))
  try_nudge(first, 12, 6)
  expect text_of(second, "#verdict") == "Quiet, at last."
  start_nudge(second, 7, 6)
  first.click("Wind it up")
  wait(7s)
  expect text_of(second, "#count") == "0 nudges"
  expect text_of(second, "#verdict") == "Chirp. Chirp. Chirp."
}

test "a first visit, or a save that can't be read, starts a game that lasts" {
  tab = open_blank_tab()
  tab.store(:local, "shelf", each(none, some(`{"chosen":"jade","hunts":[]}`)))
  tab.visit("/")
  try_nudge(tab, 7, 12)
  before = tab.name_of(tile(7, 12))
  tab.reload()
  expect tab.name_of(tile(7, 12)) == before
}

test "the game goes on when nothing can be saved" {
  tab = open_game()
  tab.set_storage_full(true)
  try_nudge(tab, 7, 6)
  try_nudge(tab, 12, 6)
  expect text_of(tab, "#count") == "2 nudges" and tab.count(css(".tile")) == 240
}

test "the page fits a small phone, before and after a win" {
  tab = open_game()
  tab.resize(340, 700)
  tab.click("Peek inside")
  expect not tab.overflows_horizontally(css("html, .panel"))
  try_nudge(tab, 12, 6)
  expect not tab.overflows_horizontally(css("html, .panel"))
}

test "a phone shows a cricket's best" {
  tab = open_game()
  tab.resize(390, 800)
  try_nudge(tab, 12, 6)
  expect tab.is_visible("Best: 1 nudge")
}

test "a narrow screen says all that a wide one does" {
  tab = open_game()
  try_nudge(tab, 12, each(5, 6))
  if each(false, true) { tab.click("Peek inside") }
  tab.resize(1280, 800)
  wide = tab.screen()
  for width in [860, 560, 340] {
    tab.resize(width, 700)
    expect tab.screen() == wide
  }
}

test "the chart stays put while trials come and go" {
  tab = open_game()
  tab.resize(each(900, 1280), 800)
  before = tab.bounding_box(css("#chart"))
  start_nudge(tab, 7, 6)
  wait(1200ms)
  expect tab.bounding_box(css("#chart")) == before
  tab.click("Skip to the result")
  expect tab.bounding_box(css("#chart")) == before
}

test "the Tab key goes on from where a button was, once that button has gone" {
  tab = open_game()
  start_nudge(tab, 12, 6)
  tab.press_in("Skip to the result", "enter")
  expect tab.is_focused(css(".reading .words"))
  tab.press("tab")
  expect tab.is_focused("Next cricket")
  tab.press_in("Wind it up", "enter")
  expect tab.is_focused(css(".heading"))
  tab.press("tab")
  expect tab.is_focused(css("#chart"))
}

test "the focus stays on the page when a notice is dismissed, or a win takes the lantern away" {
  tab = open_game()
  start_nudge(tab, 12, 6)
  tab.focus("Light the lantern")
  wait(7s)
  expect tab.is_focused(css(".lantern"))
  tab.store(:local, "shelf", "damaged")
  tab.press_in("Dismiss", "enter")
  expect tab.is_focused(css("main"))
}
