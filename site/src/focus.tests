// Where the keyboard's focus goes when the button that had it is taken away.
import test_tabs { css, open_tab, wait }
import ./player { Earplugs, start_nudge }
import ./setup { open_game }
import ./speaker { Speaker }

with test_tabs, Speaker = Earplugs {}

test "the Tab key goes on from where a button was, once that button has gone" {
  tab = open_game()
  start_nudge(tab, 12, 6)
  tab.press_in("Skip to the result", "enter")
  expect tab.is_focused(css(".reading .words"))
  tab.press("tab")
  expect tab.is_focused("Next cricket")
  tab.press_in("Wind it up", "enter")
  expect tab.is_focused(css(".heading"))
  tab.press("tab")
  expect tab.is_focused(css("#chart"))
}

test "the focus stays on the page when a notice is dismissed, or a win takes the lantern away" {
  tab = open_game()
  start_nudge(tab, 12, 6)
  tab.focus("Light the lantern")
  wait(7s)
  expect tab.is_focused(css(".lantern"))
  tab.store(:local, "shelf", "damaged")
  tab.press_in("Dismiss", "enter")
  expect tab.is_focused(css("main"))
}

test "the keyboard keeps its place when a newcomer mutes" {
  tab = open_tab("/")
  tab.press_in("Mute", "enter")
  expect tab.is_focused("Turn sound on")
}
