// The picture of the cricket on its windowsill.
import test_tabs { css, wait }
import ./player { Earplugs, text_of, try_nudge }
import ./setup { open_game }
import ./speaker { Speaker }

with test_tabs, Speaker = Earplugs {}

test "a hushed cricket falls asleep, and a later nudge wakes it without counting" {
  tab = open_game()
  try_nudge(tab, 12, 6)
  expect tab.name_of(css("#scene")) == "The tin cricket, asleep on a windowsill"
  try_nudge(tab, 7, 6)
  expect tab.name_of(css("#scene")) == "The tin cricket, chirping on a windowsill"
  expect text_of(tab, "#count") == "1 nudge"
}

test "the cricket is seen to chirp at its shifted time" {
  tab = open_game()
  try_nudge(tab, 12, 7)
  wait(300ms)
  expect tab.count(css(".rings")) == 0
  wait(200ms)
  expect tab.count(css(".rings")) == 1
}
