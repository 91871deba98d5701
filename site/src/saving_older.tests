// Saves that earlier versions of the page wrote, and one that today's does. Each is given as its
// literal text, so that it can't change along with the code.
import json
import test_tabs { BrowserTab, css, open_tab, wait }
import ./beat { Setting }
import ./player { Earplugs, choose, glow, is_heard, is_told_unreadable, pen, start_nudge, text_of }
import ./setup { hunt_for, open_save }
import ./speaker { Speaker }

with test_tabs, Speaker = Earplugs {}

// From before the lantern and Quick trials. The spots are the usual ones.
fn open_older_save(tins_nudges: [Setting] = [], midnights_nudges: [Setting] = []) -> BrowserTab {
  hunts = [
    json.fill(`{"cricket":{"breed":"tin","swing":6,"lever":2},"tried":?}`, tins_nudges),
    `{"cricket":{"breed":"copper","swing":3,"lever":10},"tried":[]}`,
    `{"cricket":{"breed":"brass","swing":10,"lever":9},"tried":[]}`,
    `{"cricket":{"breed":"jade","swing":9,"lever":0},"tried":[]}`,
    `{"cricket":{"breed":"garnet","swing":4,"lever":15},"tried":[]}`,
    json.fill(`{"cricket":{"breed":"midnight","swing":7,"lever":18},"tried":?}`, midnights_nudges),
  ]

  open_save(`{"chosen":"tin","hunts":[` + hunts.join(",") + `]}`)
}

test "an older save opens with no notice, and plays trials of eight beats" {
  tab = open_older_save()
  wait(1s)
  expect not tab.is_visible(css(".alert")) and not tab.is_checked("Quick trials")
  start_nudge(tab, 7, 6)
  wait(6300ms)
  expect text_of(tab, "#verdict") == "Listen…"
  wait(200ms)
  expect text_of(tab, "#verdict") == "13% behind" and pen(tab) == 800
}

test "a save from before the lantern opens with it unused, and 239 misses leave one place" {
  misses = hunt_for(:midnight).with_every_miss().tried
  tab = open_older_save(
    tins_nudges: [Setting { timing: 12, strength: 6 }],
    midnights_nudges: misses,
  )
  expect tab.count(css(".alert")) == 0 and tab.is_visible("Best: 1 nudge")
  choose(tab, "Midnight")
  expect text_of(tab, "#count") == "239 nudges"
  tab.click("Light the lantern")
  expect text_of(tab, "#places") == "1 place left"
  expect tab.count(css(".glow")) == 1 and tab.count(glow(8, 7)) == 1
}

test "a first visit shows no notice, and nor does a save from before there was one" {
  tab = open_tab("/")
  expect not is_told_unreadable(tab)
  hunts = [
    `{"cricket":{"breed":"tin","swing":6,"lever":2},"tried":[{"timing":12,"strength":6}],"has_peeked":false}`,
    `{"cricket":{"breed":"copper","swing":3,"lever":10},"tried":[],"has_peeked":false}`,
    `{"cricket":{"breed":"brass","swing":10,"lever":9},"tried":[],"has_peeked":false}`,
    `{"cricket":{"breed":"jade","swing":9,"lever":0},"tried":[],"has_peeked":false}`,
    `{"cricket":{"breed":"garnet","swing":4,"lever":15},"tried":[],"has_peeked":false}`,
    `{"cricket":{"breed":"midnight","swing":7,"lever":18},"tried":[],"has_peeked":false}`,
  ]

  tab.store(:local, "shelf", `{"chosen":"tin","hunts":[` + hunts.join(",") + `]}`)
  tab.reload()
  expect not is_told_unreadable(tab) and text_of(tab, "[aria-selected=true]") == "Tin Best: 1 nudge"
  start_nudge(tab, 7, 6)
  expect is_heard()
}

test "today's save opens, and is written back as the same text" {
  hunts = [
    `{"cricket":{"breed":"tin","swing":6,"lever":2},"tried":[{"timing":7,"strength":6}],"has_peeked":true,"is_lit":true,"has_used_lantern":true,"earlier_best":3}`,
    `{"cricket":{"breed":"copper","swing":3,"lever":10},"tried":[],"has_peeked":false,"is_lit":false,"has_used_lantern":false}`,
    `{"cricket":{"breed":"brass","swing":10,"lever":9},"tried":[],"has_peeked":false,"is_lit":false,"has_used_lantern":false}`,
    `{"cricket":{"breed":"jade","swing":9,"lever":0},"tried":[],"has_peeked":false,"is_lit":false,"has_used_lantern":false}`,
    `{"cricket":{"breed":"garnet","swing":4,"lever":15},"tried":[],"has_peeked":false,"is_lit":false,"has_used_lantern":false}`,
    `{"cricket":{"breed":"midnight","swing":7,"lever":18},"tried":[],"has_peeked":false,"is_lit":false,"has_used_lantern":false}`,
  ]

  text = `{"chosen":"tin","hunts":[` + hunts.join(",") + `]}`
  tab = open_save(text)
  tab.store(:local, "quick-trials", "true")
  tab.reload()
  expect text_of(tab, "#count") == "1 nudge, the lantern and a peek"
  expect text_of(tab, "[aria-selected=true]") == "Tin Best: 3 nudges"
  expect text_of(tab, "#places") == "62 places left" and tab.is_checked("Quick trials")
  for breed in ["Copper", "Tin"] { choose(tab, breed) }
  tab.click("Quick trials")
  expect tab.stored(:local, "shelf") == text and tab.stored(:local, "quick-trials") == "false"
}
