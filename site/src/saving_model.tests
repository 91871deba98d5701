// Plays two tabs at random while the storage fills and empties, and holds the page to what
// README.md promises of saving.
import random
import test_tabs { BrowserTab, css, open_tab, wait }
import ./cricket { Breed }
import ./player {
  Earplugs, choose, is_told_unsaved, saved_shelf, saved_spot, text_of, tile, try_nudge,
}
import ./setup { open_game }
import ./shelf { Shelf }
import ./speaker { Speaker }
import ./words

with test_tabs, Speaker = Earplugs {}

type Move = miss | win | pick | peek | lantern | wind_up

fn chosen(tab: BrowserTab) -> Breed {
  if text_of(tab, "[aria-selected=true]").starts_with("Tin") { :tin } else { :copper }
}

// Returns false if the page doesn't offer that move just now.
fn make(tab: BrowserTab, move: Move, timing: Int) -> Bool {
  match move {
    :miss => try_nudge(tab, timing, 1)
    :win => {
      spot = saved_spot(tab, chosen(tab))
      try_nudge(tab, spot.timing, spot.strength)
    }
    :pick => choose(tab, if chosen(tab) == :tin { "Copper" } else { "Tin" })
    :peek => return press(tab, "Peek inside")
    :lantern => return press(tab, "Light the lantern") or press(tab, "Put it out")
    :wind_up => return press(tab, "Wind it up")
  }

  true
}

fn press(tab: BrowserTab, label: Str) -> Bool {
  if not tab.is_visible(label) { return false }
  tab.click(label)
  true
}

// Whether a reload would bring back the bests, the count and the nudges that the tab shows.
fn shows_the_save(tab: BrowserTab) -> Bool {
  shelf = saved_shelf(tab)
  hunt = shelf.current()
  tab.texts(css("[role=tab] small")) == shelf.hunts.map(words.of_hunt)
    and chosen(tab) == hunt.cricket.breed
    and text_of(tab, "#count") == words.tally(hunt)
    and hunt.tried.all(it => {
      square = tile(it.timing, it.strength)
      tab.count(square) == 1 and tab.attribute(square, "class") == "tile tried"
    })
}

fn expect_nothing_lost(before: Shelf, after: Shelf) {
  for i, was in before.hunts {
    now = after.hunts[i]
    if was.best() is some(best) { expect now.best() is some(kept) and kept <= best }
    if now.cricket != was.cricket { continue }
    expect was.tried.all(it => now.tried.has(it))
    expect now.has_peeked or not was.has_peeked
    expect now.has_used_lantern or not was.has_used_lantern
  }
}

test "what a tab shows is saved unless it has said otherwise, and no tab undoes another's save" {
  set_time_limit(120s)
  var rng = random.new(each(0..8))
  tabs = [open_game(), open_tab("/")]
  for tab in tabs { tab.set_frame_rate(1) }
  var is_full = false

  // A notice excuses its tab from then until that tab saves. If any tab has saved since, another
  // failure needs another notice.
  var is_excused = [false, false], is_notice_recent = [false, false]
  for _ in 0..60 {
    if rng.below(3) == 0 {
      is_full = not is_full
      for tab in tabs { tab.set_storage_full(is_full) }
    }

    at = rng.below(2)
    (tab, before) = (tabs[at], saved_shelf(tabs[at]))
    if not make(tab, Move.all[rng.below(Move.all.size)], rng.below(20)) { continue }
    wait(20ms)
    if saved_shelf(tab) != before { is_notice_recent = [false, false] }
    if not is_full { is_excused[at] = false }
    if is_told_unsaved(tab) {
      expect is_full
      (is_excused[at], is_notice_recent[at]) = (true, true)
      tab.click("Dismiss")
    }

    expect shows_the_save(tab) or (is_full and is_notice_recent[at])
    expect shows_the_save(tabs[1 - at]) or is_excused[1 - at]
    expect_nothing_lost(before, saved_shelf(tab))
  }
}
