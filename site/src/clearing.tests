// What becomes of an open page when the site's data is cleared.
import test_tabs { BrowserTab, css, open_tab, wait }
import ./cricket { Cricket }
import ./player { Earplugs, saved_shelf, text_of, try_nudge }
import ./speaker { Speaker }

with test_tabs, Speaker = Earplugs {}

fn clear(tab: BrowserTab, is_heard: Bool = true) {
  for key in tab.stored_keys(:local) { tab.store(:local, key, none, is_heard: is_heard) }
  wait(20ms)
}

fn crickets(tab: BrowserTab) -> List<Cricket> { saved_shelf(tab).hunts.map(hunt => hunt.cricket) }

test "each clearing on a first visit hides the spots afresh, and closes the cricket up" {
  aid = each("Peek inside", "Light the lantern")
  tab = open_tab("/")
  var earlier = List<List<Cricket>>()
  for _ in 0..3 {
    try_nudge(tab, 0, 1)
    expect not earlier.has(crickets(tab))
    earlier.push(crickets(tab))
    tab.click(aid)
    expect tab.count(css("#works, .glow")) > 0
    clear(tab)
    expect text_of(tab, "#count") == "0 nudges" and tab.count(css("#works, .glow")) == 0
    expect text_of(tab, "#verdict") == "Chirp. Chirp. Chirp."
  }
}
