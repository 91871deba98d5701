import test_tabs { BrowserTab, css, open_tab, wait }
import ./player {
  Earplugs, choose, glow, open_game, open_long_hunt, start_nudge, text_of, tile, try_nudge,
}
import ./speaker { Speaker }

with test_tabs, Speaker = Earplugs {}

const warning = "A hunt with the lantern sets no best."

fn glows(tab: BrowserTab, timing: Int, strength: Int) -> Bool {
  tab.count(glow(timing, strength)) == 1
}

test "every hiding place glows until a result reaches the chart" {
  tab = open_game()
  expect tab.is_visible(warning) and tab.count(css(".glow")) == 0
  tab.click("Light the lantern")
  expect text_of(tab, "#places") == "160 places left" and tab.count(css(".glow")) == 160
  for timing in 0..20 {
    for strength in 3..=10 { expect glows(tab, timing, strength) }
  }

  start_nudge(tab, 7, 6)
  wait(6300ms)
  expect text_of(tab, "#places") == "160 places left" and glows(tab, 7, 6)
  wait(200ms)
  expect text_of(tab, "#verdict") == "13% behind" and text_of(tab, "#places") == "62 places left"
  expect text_of(tab, "#count") == "1 nudge and the lantern" and tab.count(css(".glow")) == 62
  expect glows(tab, 8, 6) and not glows(tab, 10, 4)
}

fn expect_the_last_ten(tab: BrowserTab) {
  expect text_of(tab, "#places") == "10 places left" and tab.count(css(".glow")) == 10
  for (timing, least, most) in [(12, 5, 7), (13, 4, 8), (14, 7, 8)] {
    for strength in least..=most { expect glows(tab, timing, strength) }
  }
}

test "a hunt keeps its own lantern through reloads and tabs, and sets no best" {
  tab = open_game()
  tab.click("Light the lantern")
  for (timing, strength) in [(7, 6), (11, 6), (15, 9)] { try_nudge(tab, timing, strength) }
  expect text_of(tab, "#verdict") == "23% ahead"
  expect_the_last_ten(tab)
  tab.reload()
  expect_the_last_ten(tab)
  other = open_tab("/")
  expect_the_last_ten(other)
  choose(tab, "Copper")
  expect tab.is_visible("Light the lantern") and tab.count(css(".glow")) == 0
  choose(tab, "Tin")
  tab.click("Put it out")
  expect tab.count(css(".glow")) == 0 and other.count(css(".glow")) == 0
  try_nudge(tab, 12, 6)
  expect text_of(tab, "#count") == "4 nudges and the lantern"
  expect text_of(tab, "[aria-selected=true]") == "Tin Hushed"
  tab.click("Wind it up")
  expect tab.is_visible("Light the lantern") and tab.is_visible(warning)
  expect text_of(tab, "#count") == "0 nudges"
}

test "the lantern goes by results from before it was lit, and is counted beside a peek" {
  tab = open_game()
  choose(tab, "Midnight")
  try_nudge(tab, 9, 5)
  expect text_of(tab, "#verdict") == "47% ahead"
  tab.click("Light the lantern")
  expect text_of(tab, "#places") == "11 places left" and glows(tab, 14, 3) and not glows(tab, 18, 3)
  tab.click("Peek inside")
  expect text_of(tab, "#count") == "1 nudge, the lantern and a peek"
}

test "lighting it during the winning trial works, and is free" {
  tab = open_game()
  start_nudge(tab, 12, 6)
  wait(1s)
  tab.click("Light the lantern")
  wait(5300ms)
  expect tab.count(css(".glow")) == 160
  wait(200ms)
  expect text_of(tab, "#verdict") == "Quiet, at last." and tab.count(css(".glow")) == 0
  expect not tab.is_visible("Put it out") and not tab.is_visible("Light the lantern")
  expect text_of(tab, "#count") == "1 nudge" and tab.is_visible("Best: 1 nudge")
}

test "a save from before the lantern opens with it unused, and 239 misses leave one place" {
  tab = open_long_hunt()
  expect tab.count(css(".alert")) == 0 and tab.is_visible("Best: 1 nudge")
  choose(tab, "Midnight")
  expect text_of(tab, "#count") == "239 nudges"
  tab.click("Light the lantern")
  expect text_of(tab, "#places") == "1 place left"
  expect tab.count(css(".glow")) == 1 and glows(tab, 8, 7)
}

test "a result that's kept back in one tab darkens squares only in the other" {
  (first, second) = (open_game(), open_tab("/"))
  first.click("Light the lantern")
  start_nudge(first, 7, 6)
  expect text_of(first, "#places") == "160 places left"
  expect text_of(second, "#places") == "62 places left"
  start_nudge(second, 11, 6)
  wait(7s)
  for tab in [first, second] { expect text_of(tab, "#places") == "24 places left" }
}

test "lighting it and putting it out leave a trial, its sounds and the colors alone" {
  tab = open_game()
  try_nudge(tab, 17, 6)
  color = tab.attribute(tile(17, 6, part: "rect"), "fill")
  start_nudge(tab, 7, 6)
  canceled = Speaker.cancel.calls.size
  for label in ["Light the lantern", "Put it out", "Light the lantern"] {
    wait(2100ms)
    tab.click(label)
    expect text_of(tab, "#verdict") == "Listen…"
    expect tab.attribute(tile(17, 6, part: "rect"), "fill") == color
  }

  wait(200ms)
  expect text_of(tab, "#verdict") == "13% behind" and Speaker.cancel.calls.size == canceled
}
