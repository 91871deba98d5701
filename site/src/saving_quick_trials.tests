// How the choice of Quick trials is saved, and shared between tabs.
import test_tabs { css, open_tab, wait }
import ./player { Earplugs, choose, is_told_unsaved, pen, start_nudge, text_of, try_nudge }
import ./setup { open_game, open_long_hunt, open_quick_game }
import ./speaker { Speaker }

with test_tabs, Speaker = Earplugs {}

test "the choice lasts through a reload, and holds for every tab, cricket and repeat" {
  set_time_limit(120s)
  first = open_quick_game()
  first.reload()
  second = open_tab("/")
  expect first.is_checked("Quick trials") and second.is_checked("Quick trials")
  tab = if each(true, false) { first } else { second }
  choose(tab, "Midnight")
  for _ in 0..2 {
    start_nudge(tab, 3, 4)
    wait(2700ms)
    expect text_of(tab, "#verdict") == "Listen…"
    wait(200ms)
    expect text_of(tab, "#verdict") == "14% behind" and text_of(tab, "#count") == "1 nudge"
  }
}

test "changing the choice leaves the saved game as it was, even one that can't be read" {
  tab = open_long_hunt()
  if each(false, true) { tab.store(:local, "shelf", "damaged") }
  before = tab.stored(:local, "shelf")
  for is_on in [true, false] {
    tab.click("Quick trials")
    expect tab.is_checked("Quick trials") == is_on and tab.stored(:local, "shelf") == before
  }
}

test "a tab that wasn't told of the choice follows it at its next nudge" {
  tab = open_game()
  tab.store(:local, "quick-trials", "true", is_heard: false)
  start_nudge(tab, 7, 6)
  wait(3300ms)
  expect text_of(tab, "#verdict") == "13% behind" and tab.is_checked("Quick trials")
}

test "the choice works in its own tab when nothing can be saved" {
  tab = open_game()
  tab.set_storage_full(true)
  tab.click("Quick trials")
  start_nudge(tab, 7, 6)
  wait(3300ms)
  expect text_of(tab, "#verdict") == "13% behind" and tab.is_checked("Quick trials")
}

test "a tab whose choice of Quick trials wasn't saved still follows another tab's" {
  tab = open_game()
  tab.set_storage_full(true)
  tab.click("Quick trials")
  tab.set_storage_full(false)
  other = open_tab("/")
  for _ in 0..2 { other.click("Quick trials") }
  expect not tab.is_checked("Quick trials")
}

test "a choice that can't be read is off, and costs no game" {
  tab = open_long_hunt()
  tab.store(:local, "quick-trials", "damaged")
  tab.reload()
  expect not tab.is_checked("Quick trials") and not tab.is_visible(css(".alert"))
  expect text_of(tab, "[aria-selected=true]") == "Tin Best: 1 nudge"
  tab.click("Quick trials")
  tab.reload()
  expect tab.is_checked("Quick trials")
}

test "an open tab keeps its choice when the saved one is damaged, until it's reloaded" {
  tab = open_quick_game()
  tab.store(:local, "quick-trials", "damaged")
  expect tab.is_checked("Quick trials")
  try_nudge(tab, 7, 6)
  expect text_of(tab, "#verdict") == "13% behind" and pen(tab) == 400
  tab.reload()
  wait(1s)
  expect not tab.is_checked("Quick trials") and text_of(tab, "#count") == "1 nudge"
  expect not tab.is_visible(css(".alert")) and not is_told_unsaved(tab)
}
