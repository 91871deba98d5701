import test_tabs { css, wait }
import ./player { Earplugs, start_nudge, text_of, tile, try_nudge }
import ./setup { open_game }
import ./speaker { Speaker }
import ./wheel

with test_tabs, Speaker = Earplugs {}

test "a trial plays for eight beats, and only then colors its square" {
  tab = open_game()
  start_nudge(tab, 7, 6)
  wait(1s)
  expect text_of(tab, "#verdict") == "Here it comes…"
  wait(200ms)
  expect text_of(tab, "#verdict") == "Listen…" and tab.count(css(".chirp")) == 2
  wait(5100ms)
  expect text_of(tab, "#verdict") == "Listen…" and tab.count(css(".tile")) == 0
  wait(200ms)
  expect text_of(tab, "#verdict") == "13% behind" and tab.count(tile(7, 6)) == 1
  expect text_of(tab, "#detail") == "It recovered, and now chirps 104 ms after each click."
}

test "the tape and the dial show the shift that the chart does" {
  tab = open_game()
  try_nudge(tab, 17, 6)
  color = "{wheel.color(-12)}ff"
  expect text_of(tab, "#detail") == "It recovered, and now chirps 96 ms before each click."
  expect tab.attribute(css("#dial .swatch"), "fill") == color
  expect tab.attribute(css("#dial .hand"), "transform") == "rotate(-43.2)"

  // The nudge is at tick 185, and the last chirp at tick 788.
  expect tab.attribute(css("#tape .nudge"), "transform") == "translate(157.75 0)"
  expect tab.attribute(css(".chirp:last-of-type"), "cx") == "489.4"
  expect tab.attribute(css(".chirp:last-of-type"), "fill") == color
  expect tab.attribute(css(".gap:last-of-type"), "d") == "M496 18H489.4"
  expect (tab.attribute(css(".trace"), "points") else "").contains(" 489.4,45.0 ")
}

test "the dial's rim is a key to the chart's colors" {
  tab = open_game()
  for shift in -49..=50 {
    wedge = css("#dial path[transform='rotate({F64(shift * 36) / 10.0})']")
    expect tab.attribute(wedge, "fill") == "{wheel.color(shift)}ff"
  }
}

test "a trial that's cut short by another still counts, and doesn't affect the next" {
  tab = open_game()
  start_nudge(tab, 12, 7)
  wait(1500ms)
  try_nudge(tab, 12, 5)
  expect tab.name_of(tile(12, 7)) == "Timing 60%, strength 7: Half a beat off"
  expect text_of(tab, "#verdict") == "In step" and text_of(tab, "#count") == "2 nudges"
}

test "moving the sliders during a trial doesn't change which square it colors" {
  tab = open_game()
  start_nudge(tab, 7, 6)
  tab.type("Timing", "12")
  expect tab.attribute(css(".countdown"), "transform") == "translate(292 214) rotate(-90)"
  wait(7s)
  expect tab.count(css(".tile")) == 1 and tab.count(tile(7, 6)) == 1
}

test "an impatient nudge doesn't wake a cricket that has just been hushed" {
  tab = open_game()
  start_nudge(tab, 12, 6)
  start_nudge(tab, 3, 3)
  wait(7s)
  expect text_of(tab, "#verdict") == "Quiet, at last." and text_of(tab, "#count") == "1 nudge"
  expect tab.count(css(".chirp")) == 2 and tab.count(css(".tile")) == 240
}

test "a trial waits while its tab is hidden" {
  tab = open_game()
  start_nudge(tab, 7, 6)
  wait(2s)
  tab.hide()
  wait(1m)
  tab.show()
  wait(1s)
  expect text_of(tab, "#verdict") == "Listen…"
}

test "a hushed cricket falls asleep, and a later nudge wakes it without counting" {
  tab = open_game()
  try_nudge(tab, 12, 6)
  expect tab.name_of(css("#scene")) == "The tin cricket, asleep on a windowsill"
  try_nudge(tab, 7, 6)
  expect tab.name_of(css("#scene")) == "The tin cricket, chirping on a windowsill"
  expect text_of(tab, "#count") == "1 nudge"
}

test "the cricket is seen to chirp at its shifted time" {
  tab = open_game()
  try_nudge(tab, 12, 7)
  wait(300ms)
  expect tab.count(css(".rings")) == 0
  wait(200ms)
  expect tab.count(css(".rings")) == 1
}
