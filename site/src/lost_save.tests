// What the player is told when the saved game can't be read.
import test_tabs { BrowserTab, css, open_tab, role, wait }
import ./player { Earplugs, is_heard, open_game, start_nudge, text_of, try_nudge }
import ./speaker { Speaker }

with test_tabs, Speaker = Earplugs {}

const notice = "Your saved game couldn't be read, so a new one has begun."
const no_hunts = `{"chosen":"jade","hunts":[]}`

// A screen reader announces an alert when it appears.
fn is_told(tab: BrowserTab) -> Bool { tab.texts(role(:alert)).has(notice) }

test "an unreadable save is announced until a reload, and doesn't lift the mute" {
  tab = open_game()
  try_nudge(tab, 12, 6)
  tab.click("Mute")
  tab.store(:local, "shelf", no_hunts)
  tab.reload()
  expect is_told(tab) and text_of(tab, "#count") == "0 nudges"
  expect tab.texts(css("[role=tab] small")) == List.filled(6, Text("Chirping"))
  start_nudge(tab, 0, 1)
  expect not is_heard()
  wait(1m)
  expect is_told(tab)
  tab.reload()
  expect not is_told(tab) and text_of(tab, "#count") == "1 nudge"
  expect tab.stored(:local, "shelf.unread") == no_hunts
}

test "a first visit shows no notice, and nor does a save from before there was one" {
  tab = open_tab("/")
  expect not is_told(tab)
  hunts = [
    `{"cricket":{"breed":"tin","swing":6,"lever":2},"tried":[{"timing":12,"strength":6}],"has_peeked":false}`,
    `{"cricket":{"breed":"copper","swing":3,"lever":10},"tried":[],"has_peeked":false}`,
    `{"cricket":{"breed":"brass","swing":10,"lever":9},"tried":[],"has_peeked":false}`,
    `{"cricket":{"breed":"jade","swing":9,"lever":0},"tried":[],"has_peeked":false}`,
    `{"cricket":{"breed":"garnet","swing":4,"lever":15},"tried":[],"has_peeked":false}`,
    `{"cricket":{"breed":"midnight","swing":7,"lever":18},"tried":[],"has_peeked":false}`,
  ]

  tab.store(:local, "shelf", `{"chosen":"tin","hunts":[` + hunts.join(",") + `]}`)
  tab.reload()
  expect not is_told(tab) and text_of(tab, "[aria-selected=true]") == "Tin Best: 1 nudge"
  start_nudge(tab, 7, 6)
  expect is_heard()
}
