// One trial at a time: when its result comes, and what cuts it short.
import test_tabs { css, wait }
import ./player { Earplugs, start_nudge, text_of, tile, try_nudge }
import ./setup { open_game }
import ./speaker { Speaker }

with test_tabs, Speaker = Earplugs {}

test "a trial plays for eight beats, and only then colors its square" {
  tab = open_game()
  start_nudge(tab, 7, 6)
  wait(1s)
  expect text_of(tab, "#verdict") == "Here it comes…"
  wait(200ms)
  expect text_of(tab, "#verdict") == "Listen…" and tab.count(css(".chirp")) == 2
  wait(5100ms)
  expect text_of(tab, "#verdict") == "Listen…" and tab.count(css(".tile")) == 0
  wait(200ms)
  expect text_of(tab, "#verdict") == "13% behind" and tab.count(tile(7, 6)) == 1
  expect text_of(tab, "#detail") == "It recovered, and now chirps 104 ms after each click."
}

test "a trial that's cut short by another still counts, and doesn't affect the next" {
  tab = open_game()
  start_nudge(tab, 12, 7)
  wait(1500ms)
  try_nudge(tab, 12, 5)
  expect tab.name_of(tile(12, 7)) == "Timing 60%, strength 7: Half a beat off"
  expect text_of(tab, "#verdict") == "In step" and text_of(tab, "#count") == "2 nudges"
}

test "moving the sliders during a trial doesn't change which square it colors" {
  tab = open_game()
  start_nudge(tab, 7, 6)
  tab.type("Timing", "12")
  expect tab.attribute(css(".countdown"), "transform") == "translate(292 214) rotate(-90)"
  wait(7s)
  expect tab.count(css(".tile")) == 1 and tab.count(tile(7, 6)) == 1
}

test "an impatient nudge doesn't wake a cricket that has just been hushed" {
  tab = open_game()
  start_nudge(tab, 12, 6)
  start_nudge(tab, 3, 3)
  wait(7s)
  expect text_of(tab, "#verdict") == "Quiet, at last." and text_of(tab, "#count") == "1 nudge"
  expect tab.count(css(".chirp")) == 2 and tab.count(css(".tile")) == 240
}

test "a trial waits while its tab is hidden" {
  tab = open_game()
  start_nudge(tab, 7, 6)
  wait(2s)
  tab.hide()
  wait(1m)
  tab.show()
  wait(1s)
  expect text_of(tab, "#verdict") == "Listen…"
}
