import test_tabs { BrowserTab, css, open_tab, role, wait }
import ./beat { Setting, all_settings }
import ./player { Earplugs, aim, choose, glow, start_nudge, text_of, tile, try_nudge }
import ./setup { hunt_for, open_game, open_save, saved_game }
import ./speaker { Speaker }

with test_tabs, Speaker = Earplugs {}

const warning = "A hunt with the lantern sets no best."
pub const could_be = "It could be here."
pub const near_edge = "No spot hides this near the edge."
pub const not_here = "Not here. Timing 35%, strength 6 would have been 17% ahead, not 13% behind."

fn glows(tab: BrowserTab, timing: Int, strength: Int) -> Bool {
  tab.count(glow(timing, strength)) == 1
}

test "every hiding place glows until a result reaches the chart" {
  tab = open_game()
  expect tab.is_visible(warning) and tab.count(css(".glow")) == 0
  tab.click("Light the lantern")
  expect text_of(tab, "#places") == "160 places left" and tab.count(css(".glow")) == 160
  for timing in 0..20 {
    for strength in 3..=10 { expect glows(tab, timing, strength) }
  }

  start_nudge(tab, 7, 6)
  wait(6300ms)
  expect text_of(tab, "#places") == "160 places left" and glows(tab, 7, 6)
  wait(200ms)
  expect text_of(tab, "#verdict") == "13% behind" and text_of(tab, "#places") == "62 places left"
  expect text_of(tab, "#count") == "1 nudge and the lantern" and tab.count(css(".glow")) == 62
  expect glows(tab, 8, 6) and not glows(tab, 10, 4)
}

fn expect_the_last_ten(tab: BrowserTab) {
  expect text_of(tab, "#places") == "10 places left" and tab.count(css(".glow")) == 10
  for (timing, least, most) in [(12, 5, 7), (13, 4, 8), (14, 7, 8)] {
    for strength in least..=most { expect glows(tab, timing, strength) }
  }
}

test "a hunt keeps its own lantern through reloads and tabs, and sets no best" {
  tab = open_game()
  tab.click("Light the lantern")
  for (timing, strength) in [(7, 6), (11, 6), (15, 9)] { try_nudge(tab, timing, strength) }
  expect text_of(tab, "#verdict") == "23% ahead"
  expect_the_last_ten(tab)
  tab.reload()
  expect_the_last_ten(tab)
  other = open_tab("/")
  expect_the_last_ten(other)
  choose(tab, "Copper")
  expect tab.is_visible("Light the lantern") and tab.count(css(".glow")) == 0
  choose(tab, "Tin")
  tab.click("Put it out")
  expect tab.count(css(".glow")) == 0 and other.count(css(".glow")) == 0
  try_nudge(tab, 12, 6)
  expect tab.is_visible("You found it with 10 places left.")
  expect text_of(tab, "#count") == "4 nudges and the lantern"
  expect text_of(tab, "[aria-selected=true]") == "Tin Hushed"
  tab.click("Wind it up")
  expect tab.is_visible("Light the lantern") and tab.is_visible(warning)
  expect text_of(tab, "#count") == "0 nudges" and text_of(tab, "#places") == ""
}

test "the lantern goes by results from before it was lit, and is counted beside a peek" {
  tab = open_game()
  choose(tab, "Midnight")
  try_nudge(tab, 9, 5)
  expect text_of(tab, "#verdict") == "47% ahead"
  tab.click("Light the lantern")
  expect text_of(tab, "#places") == "11 places left" and glows(tab, 14, 3) and not glows(tab, 18, 3)
  tab.click("Peek inside")
  expect text_of(tab, "#count") == "1 nudge, the lantern and a peek"
}

test "a hunt with no lantern is reviewed too, once its last trial ends and from then on" {
  tab = open_game()
  review = "Your results had pinned it down after 3 nudges."
  for (timing, strength) in [(11, 6), (12, 7), (12, 5), (13, 6)] {
    try_nudge(tab, timing, strength)
  }

  start_nudge(tab, 12, 6)
  wait(6300ms)
  expect not tab.is_visible(review) and not tab.is_visible("Best: 5 nudges")
  wait(200ms)
  expect tab.texts(role(:status)).has(review) and tab.is_visible("Best: 5 nudges")
  try_nudge(tab, 0, 1)
  tab.reload()
  expect tab.is_visible(review)
}

test "lighting it during the winning trial works, and is free" {
  tab = open_game()
  start_nudge(tab, 12, 6)
  wait(1s)
  tab.click("Light the lantern")
  wait(5300ms)
  expect tab.count(css(".glow")) == 160
  wait(200ms)
  expect text_of(tab, "#verdict") == "Quiet, at last." and tab.count(css(".glow")) == 0
  expect not tab.is_visible("Put it out") and not tab.is_visible("Light the lantern")
  expect tab.is_visible("You found it with 160 places left.")
  expect text_of(tab, "#count") == "1 nudge" and tab.is_visible("Best: 1 nudge")
}

test "a result that's kept back in one tab darkens squares only in the other" {
  (first, second) = (open_game(), open_tab("/"))
  first.click("Light the lantern")
  start_nudge(first, 7, 6)
  expect text_of(first, "#places") == "160 places left"
  expect text_of(second, "#places") == "62 places left"
  start_nudge(second, 11, 6)
  wait(7s)
  for tab in [first, second] { expect text_of(tab, "#places") == "24 places left" }
}

test "lighting it and putting it out leave a trial, its sounds and the colors alone" {
  tab = open_game()
  try_nudge(tab, 17, 6)
  color = tab.attribute(tile(17, 6, part: "rect"), "fill")
  start_nudge(tab, 7, 6)
  canceled = Speaker.cancel.calls.size
  for label in ["Light the lantern", "Put it out", "Light the lantern"] {
    wait(2100ms)
    tab.click(label)
    expect text_of(tab, "#verdict") == "Listen…"
    expect tab.attribute(tile(17, 6, part: "rect"), "fill") == color
  }

  wait(200ms)
  expect text_of(tab, "#verdict") == "13% behind" and Speaker.cancel.calls.size == canceled
}

pub fn open_after_two_misses() -> BrowserTab {
  tab = open_game()
  tab.click("Light the lantern")
  try_nudge(tab, 7, 6)
  try_nudge(tab, 11, 6)
  tab
}

test "the square that's aimed at is explained by the earliest miss that rules it out" {
  tab = open_after_two_misses()
  expect text_of(tab, "#verdict") == "23% behind" and text_of(tab, "#places") == "24 places left"
  for (timing, strength, finding) in [
    (4, 6, not_here),
    (11, 6, "Not here. Timing 55%, strength 6 would have been quiet, not 23% behind."),
    (12, 11, near_edge),
    (16, 3, could_be),
  ] {
    aim(tab, timing, strength)
    expect text_of(tab, "#finding") == finding
  }

  expect text_of(tab, "#count") == "2 nudges and the lantern"
}

test "an explanation words the wheel's top and bottom as the chart does, once it has the result" {
  tab = open_game()
  tab.click("Light the lantern")
  start_nudge(tab, 12, 7)
  aim(tab, 12, 8)
  expect text_of(tab, "#finding") == could_be
  tab.click("Skip to the result")
  expect text_of(tab, "#finding")
    == "Not here. Timing 60%, strength 7 would have been in step, not half a beat off."
}

test "a screen reader is told the places left, and of each square that the aim moves to" {
  tab = open_game()

  // A status is read out only if it was there before its words were.
  expect tab.count(css(".lantern [role=status]:empty")) == 2
  tab.click("Light the lantern")
  expect tab.is_focused("Put it out")
  for percent in [30, 35] {
    tab.press_in(css("#chart"), "right")
    expect tab.texts(role(:status)).has("Timing {percent}%, strength 9: {could_be}")
  }

  try_nudge(tab, 7, 6)
  expect tab.texts(role(:status)).has("62 places left")
}

test "two hunts that show the same results glow and explain alike, though one is being won" {
  set_time_limit(480s)
  elsewhere = hunt_for(:tin, spot: Setting { timing: 12, strength: 8 })
  (first, second) = (open_game(), open_save(saved_game([elsewhere]), browser: "other"))
  for tab in [first, second] {
    try_nudge(tab, 12, 3)
    try_nudge(tab, 12, 10)
    tab.click("Light the lantern")
    start_nudge(tab, 12, 6)
  }

  for square in all_settings() {
    for tab in [first, second] { aim(tab, square.timing, square.strength) }
    expect text_of(first, ".lantern") == text_of(second, ".lantern")
    for tab in [first, second] {
      expect glows(tab, square.timing, square.strength) == (text_of(tab, "#finding") == could_be)
    }
  }

  expect glows(first, 12, 8) and glows(second, 12, 6)
  for tab in [first, second] { expect tab.is_visible("Skip to the result") }
  wait(7s)
  expect text_of(first, "#verdict") == "Quiet, at last."
    and text_of(second, "#verdict") == "In step"
}
