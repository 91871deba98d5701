import test_tabs { css }
import ./player { Earplugs, text_of, try_nudge }
import ./setup { open_game }
import ./speaker { Speaker }

with test_tabs, Speaker = Earplugs {}

test "the works show the nudge that was made" {
  tab = open_game()
  tab.click("Peek inside")

  // At half the swing's strength and straight against it, a nudge goes halfway to the middle.
  try_nudge(tab, 12, 3)
  expect tab.attribute(css(".shove"), "points") == "93.5,227.8 121.7,188.9"
  tab.click("Close it up")
  expect tab.is_visible(css("#scene")) and not tab.is_visible(css("#works"))
}

test "a hunt with a peek sets no best, even after a reload" {
  tab = open_game()
  tab.click("Peek inside")
  tab.reload()
  try_nudge(tab, 12, 6)
  expect text_of(tab, "#count") == "1 nudge and a peek"
  expect text_of(tab, "[aria-selected=true]") == "Tin Hushed"
}

test "a peek after the win is free, and doesn't carry over to the next cricket" {
  tab = open_game()
  try_nudge(tab, 12, 6)
  tab.click("Peek inside")
  expect tab.attribute(css(".dot"), "transform") == "translate(150.0,150.0)"
  expect text_of(tab, "[aria-selected=true]") == "Tin Best: 1 nudge"
  tab.click(each("Next cricket", "Wind it up"))
  expect not tab.is_visible(css("#works")) and text_of(tab, "#count") == "0 nudges"
}
