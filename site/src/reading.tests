// The dial beside the verdict.
import test_tabs { css }
import ./player { Earplugs, text_of, try_nudge }
import ./setup { open_game }
import ./speaker { Speaker }

with test_tabs, Speaker = Earplugs {}

test "the tape and the dial show the shift that the chart does" {
  tab = open_game()
  try_nudge(tab, 17, 6)
  color = "{wheel.color(-12)}ff"
  expect text_of(tab, "#detail") == "It recovered, and now chirps 96 ms before each click."
  expect tab.attribute(css("#dial .swatch"), "fill") == color
  expect tab.attribute(css("#dial .hand"), "transform") == "rotate(-43.2)"

  // The nudge is at tick 185, and the last chirp at tick 788.
  expect tab.attribute(css("#tape .nudge"), "transform") == "translate(157.75 0)"
  expect tab.attribute(css(".chirp:last-of-type"), "cx") == "489.4"
  expect tab.attribute(css(".chirp:last-of-type"), "fill") == color
  expect tab.attribute(css(".gap:last-of-type"), "d") == "M496 18H489.4"
  expect (tab.attribute(css(".trace"), "points") else "").contains(" 489.4,45.0 ")
}

test "the dial's rim is a key to the chart's colors" {
  tab = open_game()
  for shift in -49..=50 {
    wedge = css("#dial path[transform='rotate({F64(shift * 36) / 10.0})']")
    expect tab.attribute(wedge, "fill") == "{wheel.color(shift)}ff"
  }
}
