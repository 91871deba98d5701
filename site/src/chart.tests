import test_tabs { css, wait }
import ./player { choose, click_square, middle_of, tap_square, text_of, tile, try_nudge }
import ./setup { hunt_for, open_game }
import ./trial

with test_tabs

test "each nudge colors its own square, and turns that square's hand" {
  tab = open_game()
  expect tab.count(css(".tile")) == 0
  try_nudge(tab, 7, 6)
  try_nudge(tab, 17, 6)
  expect tab.count(css(".tile")) == 2 and text_of(tab, "#count") == "2 nudges"
  expect tab.name_of(tile(7, 6)) == "Timing 35%, strength 6: 13% behind"
  expect tab.attribute(tile(7, 6, part: "rect"), "fill") == "{wheel.color(13)}ff"
  expect tab.attribute(tile(7, 6, part: ".hand"), "transform") == "rotate(46.8)"
  expect tab.name_of(tile(17, 6)) == "Timing 85%, strength 6: 12% ahead"
  expect tab.attribute(tile(17, 6, part: "rect"), "fill") == "{wheel.color(-12)}ff"
  expect tab.attribute(tile(17, 6, part: ".hand"), "transform") == "rotate(-43.2)"
}

test "a click nudges at the square under it, and a click on an axis does nothing" {
  tab = open_game()
  click_square(tab, 0, 1)
  click_square(tab, 19, 12)
  click_square(tab, -1, 4)
  click_square(tab, 4, 0)
  tab.click("Skip to the result")
  expect tab.count(css(".tile")) == 2
  expect tab.count(tile(0, 1)) == 1 and tab.count(tile(19, 12)) == 1
  expect text_of(tab, ".controls b") == "95% | 12"
}

test "a click anywhere in a square nudges at that square" {
  tab = open_game()
  tab.resize(each(700, 1280), 900)
  for (timing, strength) in [(1, 11), (18, 2)] {
    for corner in [-13.0, 13.0] {
      click_square(tab, timing, strength, off_by: corner)
      expect text_of(tab, ".controls b") == "{timing * 5}% | {strength}"
    }
  }
}

test "every setting has a square, in line with its labels on the axes" {
  tab = open_game()
  expect tab.count(css(".blank")) == 240
  for timing in 0..20 by 2 {
    x = middle_of(timing, 1).0.to_fixed(0)
    expect text_of(tab, "#chart text[x='{x}']") == "{timing * 5}%"
  }

  for strength in 1..=12 {
    baseline = (middle_of(0, strength).1 + 5.0).to_fixed(0)
    expect text_of(tab, "#chart text[y='{baseline}']") == "{strength}"
  }
}

test "a held key nudges once, and the browser's own shortcuts are left alone" {
  tab = open_game()
  tab.focus(css("#chart"))
  tab.press(each("ctrl+up", "alt+up", "meta+up"))
  expect text_of(tab, ".controls b") == "25% | 9"
  tab.key_down("space")
  wait(2s)
  tab.key_repeat("space")
  expect text_of(tab, "#verdict") == "Listen…"
}

test "a square that two crickets have tried shows each one's own color" {
  tab = open_game()
  try_nudge(tab, 5, 9)
  tins = tab.attribute(tile(5, 9, part: "rect"), "fill")
  choose(tab, "Jade")
  try_nudge(tab, 5, 9)
  expect tab.attribute(tile(5, 9, part: "rect"), "fill") == "{wheel.color(22)}ff"
  expect tins != "{wheel.color(22)}ff"
  choose(tab, "Tin")
  expect tab.attribute(tile(5, 9, part: "rect"), "fill") == tins
}

test "a finger aims with one tap and nudges with a second, unless that's interrupted" {
  tab = open_game()
  tap_square(tab, 3, 4)
  expect text_of(tab, ".controls b") == "15% | 4"
  (x, y) = middle_of(3, 4)
  tab.finger_down(css("#chart"), x, y)
  tab.cancel_touch()
  expect text_of(tab, "#verdict") == "Chirp. Chirp. Chirp."
  tap_square(tab, 3, 4)
  tab.click("Skip to the result")
  expect tab.count(tile(3, 4)) == 1
}

test "the arrow keys wrap round the beat and stop at the hardest nudge" {
  tab = open_game()
  for _ in 0..7 { tab.press_in(css("#chart"), "left") }
  for _ in 0..5 { tab.press("up") }
  tab.press("right")
  tab.press("down")
  tab.press("enter")
  wait(7s)
  expect tab.count(tile(19, 11)) == 1
  expect tab.attribute(css(".aim"), "transform") == "translate(676 54)"
}

test "every square of a finished chart has the color of its own trial's last chirp" {
  tab = open_game()
  choose(tab, "Midnight")
  try_nudge(tab, 8, 7)
  midnight = hunt_for(:midnight).cricket
  for setting in all_settings() {
    fill = tab.attribute(tile(setting.timing, setting.strength, part: "rect"), "fill")
    if setting == (Setting { timing: 8, strength: 7 }) {
      expect fill == "black"
      continue
    }

    last = trial.record(midnight, setting).chirps.last() else panic("a trial has chirps")
    nearest_click = if last > 750 { 800 } else { 700 }
    expect fill == "{wheel.color(last - nearest_click)}ff"
  }
}
