// What becomes of a move when the browser's storage is full, and once there's room again.
import json
import random
import test_tabs { BrowserTab, css, open_tab, wait }
import ./beat { Setting }
import ./cricket { Breed }
import ./player {
  Earplugs, choose, is_told_unsaved, saved_shelf, saved_spot, start_nudge, text_of, tile, try_nudge,
}
import ./setup { open_game }
import ./shelf { Shelf }
import ./speaker { Speaker }
import ./words

with test_tabs, Speaker = Earplugs {}

test "the game goes on when nothing can be saved" {
  tab = open_game()
  tab.set_storage_full(true)
  try_nudge(tab, 7, 6)
  try_nudge(tab, 12, 6)
  expect text_of(tab, "#count") == "2 nudges" and tab.count(css(".tile")) == 240
}

// Tin has one nudge that was saved and one that wasn't, and there's room again.
fn open_after_failed_save() -> BrowserTab {
  tab = open_game()
  tab.set_frame_rate(4)
  try_nudge(tab, 1, 1)
  tab.set_storage_full(true)
  try_nudge(tab, 2, 1)
  expect is_told_unsaved(tab)
  tab.click("Dismiss")
  tab.set_storage_full(false)
  tab
}

test "a win is saved after a failed save, along with another tab's nudge" {
  tab = open_after_failed_save()
  other = open_tab("/")
  try_nudge(other, 3, 1)
  other.close()
  start_nudge(tab, 12, 6)
  wait(7s)
  for _ in 0..2 {
    expect text_of(tab, "[aria-selected=true]") == "Tin Best: 4 nudges" and not is_told_unsaved(tab)
    expect tab.attribute(tile(3, 1), "class") == "tile tried"
    tab.reload()
  }
}

test "a win is saved after another tab's pick, and the next failure is announced" {
  tab = open_after_failed_save()
  other = open_tab("/")
  choose(other, "Copper")
  other.close()
  choose(tab, "Tin")
  try_nudge(tab, 12, 6)
  expect not is_told_unsaved(tab)
  tab.set_storage_full(true)
  choose(tab, "Copper")
  try_nudge(tab, 1, 1)
  expect is_told_unsaved(tab)
  tab.reload()
  expect text_of(tab, "[aria-selected=true]") == "Tin Best: 3 nudges"
}

test "a peek or the lantern that wasn't saved still costs the best, after another tab's save" {
  tab = open_game()
  tab.set_storage_full(true)
  tab.click(each("Peek inside", "Light the lantern"))
  tab.set_storage_full(false)
  try_nudge(open_tab("/"), 3, 1)
  try_nudge(tab, 12, 6)
  tab.reload()
  expect text_of(tab, "[aria-selected=true]") == "Tin Hushed"
}

test "a winning trial that wasn't saved still wins, though another tab saves before it ends" {
  tab = open_after_failed_save()
  tab.set_storage_full(true)
  start_nudge(tab, 12, 6)
  tab.set_storage_full(false)
  try_nudge(open_tab("/"), 3, 1)
  expect text_of(tab, "[aria-selected=true]") == "Tin Chirping"
  tab.click("Skip to the result")
  expect text_of(tab, "#verdict, [aria-selected=true]") == "Tin Best: 4 nudges | Quiet, at last."
}

test "a dismissed notice stays away while the storage stays full" {
  tab = open_after_failed_save()
  tab.set_storage_full(true)
  try_nudge(tab, 3, 1)
  expect text_of(tab, "#count") == "3 nudges" and not is_told_unsaved(tab)
}

test "a tab that missed another's save adds to it, after a failed save of its own" {
  tab = open_after_failed_save()
  var shelf = saved_shelf(tab)
  shelf.note(shelf.current().cricket, Setting { timing: 3, strength: 1 })
  tab.store(:local, "shelf", json.encode(shelf), is_heard: false)
  try_nudge(tab, 4, 1)
  expect saved_shelf(tab).current().tried.map(it => it.timing) == [1, 3, 2, 4]
}

test "a first visit's game is saved once other data has made room for it" {
  tab = open_tab("/")
  tab.store(:local, "filler", "x")
  tab.set_storage_full(true)
  try_nudge(tab, 1, 1)
  tab.set_storage_full(false)
  tab.store(:local, "filler", none)
  try_nudge(tab, 2, 1)
  tab.reload()
  expect text_of(tab, "#count") == "2 nudges"
}

test "a winding up that wasn't saved gives way to another tab's save, and the win is back" {
  (tab, other) = (open_game(), open_tab("/"))
  try_nudge(tab, 12, 6)
  tab.set_storage_full(true)
  tab.click("Wind it up")
  expect text_of(tab, "#count") == "0 nudges" and is_told_unsaved(tab)
  tab.set_storage_full(false)
  choose(other, "Copper")
  expect text_of(tab, "[aria-selected=true]") == "Copper Chirping"
  choose(tab, "Tin")
  expect text_of(tab, "#verdict") == "Quiet, at last." and text_of(tab, "#count") == "1 nudge"
  expect text_of(tab, "[aria-selected=true]") == "Tin Best: 1 nudge"
  expect text_of(tab, ".controls b") == "60% | 6"
}

test "another tab's save puts out a lantern that wasn't saved, but its use still counts" {
  (tab, other) = (open_game(), open_tab("/"))
  tab.set_storage_full(true)
  tab.click("Light the lantern")
  tab.set_storage_full(false)
  try_nudge(other, 7, 6)
  expect text_of(other, "#count") == "1 nudge"
  expect text_of(tab, "#count") == "1 nudge and the lantern"
  expect tab.is_visible("Light the lantern") and tab.count(css(".glow")) == 0
  try_nudge(tab, 12, 6)
  for either in [tab, other] {
    expect text_of(either, "#count") == "2 nudges and the lantern"
    expect text_of(either, "[aria-selected=true]") == "Tin Hushed"
  }
}

// The last test plays two tabs at random while the storage fills and empties, and holds the page to
// what README.md promises of saving.
type Move = miss | win | pick | peek | lantern | wind_up

fn chosen(tab: BrowserTab) -> Breed {
  if text_of(tab, "[aria-selected=true]").starts_with("Tin") { :tin } else { :copper }
}

// Returns false if the page doesn't offer that move just now.
fn make(tab: BrowserTab, move: Move, timing: Int) -> Bool {
  match move {
    :miss => try_nudge(tab, timing, 1)
    :win => {
      spot = saved_spot(tab, chosen(tab))
      try_nudge(tab, spot.timing, spot.strength)
    }
    :pick => choose(tab, if chosen(tab) == :tin { "Copper" } else { "Tin" })
    :peek => return press(tab, "Peek inside")
    :lantern => return press(tab, "Light the lantern") or press(tab, "Put it out")
    :wind_up => return press(tab, "Wind it up")
  }

  true
}

fn press(tab: BrowserTab, label: Str) -> Bool {
  if not tab.is_visible(label) { return false }
  tab.click(label)
  true
}

// Whether a reload would bring back the bests, the count and the nudges that the tab shows.
fn shows_the_save(tab: BrowserTab) -> Bool {
  shelf = saved_shelf(tab)
  hunt = shelf.current()
  tab.texts(css("[role=tab] small")) == shelf.hunts.map(words.of_hunt)
    and chosen(tab) == hunt.cricket.breed
    and text_of(tab, "#count") == words.tally(hunt)
    and hunt.tried.all(it => {
      square = tile(it.timing, it.strength)
      tab.count(square) == 1 and tab.attribute(square, "class") == "tile tried"
    })
}

fn expect_nothing_lost(before: Shelf, after: Shelf) {
  for i, was in before.hunts {
    now = after.hunts[i]
    if was.best() is some(best) { expect now.best() is some(kept) and kept <= best }
    if now.cricket != was.cricket { continue }
    expect was.tried.all(it => now.tried.has(it))
    expect now.has_peeked or not was.has_peeked
    expect now.has_used_lantern or not was.has_used_lantern
  }
}

test "what a tab shows is saved unless it has said otherwise, and no tab undoes another's save" {
  set_time_limit(120s)
  var rng = random.new(each(0..8))
  tabs = [open_game(), open_tab("/")]
  for tab in tabs { tab.set_frame_rate(1) }
  var is_full = false

  // A notice excuses its tab from then until that tab saves. If any tab has saved since, another
  // failure needs another notice.
  var is_excused = [false, false], is_notice_recent = [false, false]
  for _ in 0..60 {
    if rng.below(3) == 0 {
      is_full = not is_full
      for tab in tabs { tab.set_storage_full(is_full) }
    }

    at = rng.below(2)
    (tab, before) = (tabs[at], saved_shelf(tabs[at]))
    if not make(tab, Move.all[rng.below(Move.all.size)], rng.below(20)) { continue }
    wait(20ms)
    if saved_shelf(tab) != before { is_notice_recent = [false, false] }
    if not is_full { is_excused[at] = false }
    if is_told_unsaved(tab) {
      expect is_full
      (is_excused[at], is_notice_recent[at]) = (true, true)
      tab.click("Dismiss")
    }

    expect shows_the_save(tab) or (is_full and is_notice_recent[at])
    expect shows_the_save(tabs[1 - at]) or is_excused[1 - at]
    expect_nothing_lost(before, saved_shelf(tab))
  }
}
