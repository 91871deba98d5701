// What becomes of an open page when the site's data is cleared.
import random
import test_tabs { BrowserTab, css, open_tab, wait }
import ./cricket { Cricket }
import ./player { Earplugs, choose, is_told_unsaved, saved_shelf, start_nudge, text_of, try_nudge }
import ./setup { open_game }
import ./speaker { Speaker }

with test_tabs, Speaker = Earplugs {}

fn clear(tab: BrowserTab, is_heard: Bool = true) {
  for key in tab.stored_keys(:local) { tab.store(:local, key, none, is_heard: is_heard) }
  wait(20ms)
}

fn crickets(tab: BrowserTab) -> List<Cricket> { saved_shelf(tab).hunts.map(hunt => hunt.cricket) }

test "each clearing on a first visit hides the spots afresh, and closes the cricket up" {
  aid = each("Peek inside", "Light the lantern")
  tab = open_tab("/")
  var earlier = List<List<Cricket>>()
  for _ in 0..3 {
    try_nudge(tab, 0, 1)
    expect not earlier.has(crickets(tab))
    earlier.push(crickets(tab))
    tab.click(aid)
    expect tab.count(css("#works, .glow")) > 0
    clear(tab)
    expect text_of(tab, "#count") == "0 nudges" and tab.count(css("#works, .glow")) == 0
    expect text_of(tab, "#verdict") == "Chirp. Chirp. Chirp."
  }
}

test "a clearing in mid-trial ends the trial, and forgets the pick, Quick trials and Mute" {
  tab = open_game()
  choose(tab, "Jade")
  for label in ["Quick trials", "Mute"] { tab.click(label) }
  start_nudge(tab, 5, 9)
  wait(1500ms)
  expect text_of(tab, "#verdict") == "Listen…"
  clear(tab)
  expect not tab.is_checked("Quick trials")
  expect tab.is_visible("Mute") and tab.is_visible("Turn sound on")
  for pause in [0s, 7s] {
    wait(pause)
    expect text_of(tab, "[aria-selected=true]") == "Tin Chirping"
    expect text_of(tab, "#verdict") == "Chirp. Chirp. Chirp."
    expect text_of(tab, "#count") == "0 nudges"
    expect tab.count(css(".tile, .alert")) == 0 and not is_told_unsaved(tab)
  }
}

// That's one clearing in 160, so this goes on clearing until it has seen one.
test "a clearing ends the trial, even if the cricket's new spot happens to be its old one" {
  set_time_limit(120s)
  tab = open_tab("/")
  tab.set_frame_rate(1)
  var last_tin: Cricket? = none
  loop {
    tab.click("Nudge")
    tin = crickets(tab)[0]
    if last_tin == tin { break }
    last_tin = tin
    clear(tab)
    expect text_of(tab, "#verdict") == "Chirp. Chirp. Chirp."
  }
}

type Step = nudge | peek | light | reload | clearing | missed_clearing

fn is_giving_away(tab: BrowserTab) -> Bool { tab.count(css("#works, .glow")) > 0 }

// Two games have the same six spots by chance about once in a thousand million times.
test "no game comes back after a clearing, and a hunt that's given away can't set a best" {
  set_time_limit(120s)
  seed = each(0..6)
  var rng = random.new(seed)
  tabs = [if seed % 2 == 0 { open_tab("/") } else { open_game() }, open_tab("/")]
  for tab in tabs { tab.set_frame_rate(1) }
  var cleared = List<List<Cricket>>()
  for _ in 0..30 {
    tab = tabs[rng.below(2)]
    step = Step.all[rng.below(Step.all.size)]
    match step {
      // A tab that missed a clearing learns of it here, and then has no trial to skip.
      :nudge => start_nudge(tab, rng.below(20), 1)
      :peek => tab.click(css(".peek button"))
      :light => tab.click(css(".lantern button"))
      :reload => tab.reload()
      :clearing | :missed_clearing => {
        if tab.stored(:local, "shelf") is not none { cleared.push(crickets(tab)) }
        clear(tab, is_heard: step == :clearing)
      }
    }

    wait(20ms)
    if tab.stored(:local, "shelf") is none { continue }
    expect not cleared.has(crickets(tab))
    hunt = saved_shelf(tab).current()
    expect hunt.has_peeked or hunt.has_used_lantern or not tabs.any(it => is_giving_away(it))
  }
}

test "the cricket is closed up for a new hunt, even one that happens to have the same spot" {
  tab = open_game()
  fresh = tab.stored(:local, "shelf")
  tab.click("Peek inside")
  expect is_giving_away(tab)

  // The tab misses a clearing, and then hears of another tab's first save.
  clear(tab, is_heard: false)
  tab.store(:local, "shelf", fresh)
  wait(20ms)
  expect text_of(tab, "#count") == "0 nudges" and not is_giving_away(tab)
}
