// What's kept through reloads and shared between tabs while the storage works. The rest of saving
// is in the files whose names begin with "saving_".
import test_tabs { css, open_blank_tab, open_tab, wait }
import ./player { Earplugs, choose, saved_shelf, start_nudge, text_of, tile, try_nudge }
import ./setup { open_game }
import ./speaker { Speaker }

with test_tabs, Speaker = Earplugs {}

test "each cricket keeps its own chart, through a switch in mid-trial and a reload" {
  tab = open_game()
  start_nudge(tab, 7, 6)
  choose(tab, "Jade")
  wait(7s)
  expect tab.count(css(".tile")) == 0 and text_of(tab, "#verdict") == "Chirp. Chirp. Chirp."
  tab.reload()
  expect tab.name_of(css("#scene")) == "The jade cricket, chirping on a windowsill"
  choose(tab, "Tin")
  expect tab.name_of(tile(7, 6)) == "Timing 35%, strength 6: 13% behind"
}

test "a winning nudge isn't lost to a reload before its verdict" {
  tab = open_game()
  start_nudge(tab, 12, 6)
  wait(6s)
  tab.reload()
  expect text_of(tab, "[aria-selected=true]") == "Tin Best: 1 nudge"
}

test "a first visit, or a save that can't be read, starts a game that lasts" {
  tab = open_blank_tab()
  tab.store(:local, "shelf", each(none, some(`{"chosen":"jade","hunts":[]}`)))
  tab.visit("/")
  try_nudge(tab, 7, 12)
  before = tab.name_of(tile(7, 12))
  tab.reload()
  expect tab.name_of(tile(7, 12)) == before
}

test "two tabs that nudge at once share one chart" {
  (first, second) = (open_game(), open_tab("/"))
  start_nudge(first, 7, 6)
  start_nudge(second, 17, 6)
  wait(7s)
  expect text_of(first, "#count") == "2 nudges" and text_of(second, "#count") == "2 nudges"
}

test "a new player's first nudge isn't lost to a second tab that they open meanwhile" {
  first = open_tab("/")
  start_nudge(first, 3, 1)
  first.hide()
  second = open_tab("/")
  try_nudge(second, 8, 1)
  first.show()
  wait(7s)
  expect text_of(first, "#count") == "2 nudges" and text_of(second, "#count") == "2 nudges"
}

// A browser has no lock on its storage, so if several tabs answered with a save, one would be lost.
test "tabs in mid-trial save nothing when another picks a cricket, and their nudges count" {
  (first, second) = (open_game(), open_tab("/"))
  start_nudge(first, 3, 1)
  start_nudge(second, 8, 1)
  var from_third = saved_shelf(first)
  from_third.choose(:jade)
  first.store(:local, "shelf", json.encode(from_third))
  wait(1s)
  expect saved_shelf(first) == from_third
  choose(first, "Tin")
  expect text_of(first, "#count") == "2 nudges"
}

test "a trial is abandoned if another tab winds its cricket up" {
  (first, second) = (open_game(), open_tab("/"))
  try_nudge(first, 12, 6)
  expect text_of(second, "#verdict") == "Quiet, at last."
  start_nudge(second, 7, 6)
  first.click("Wind it up")
  wait(7s)
  expect text_of(second, "#count") == "0 nudges"
  expect text_of(second, "#verdict") == "Chirp. Chirp. Chirp."
}
