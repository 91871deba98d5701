// What the player is told when the saved game can't be read.
import test_tabs { BrowserTab, css, wait }
import ./player { Earplugs, choose, is_heard, is_told_unreadable, start_nudge, text_of, try_nudge }
import ./setup { open_game }
import ./speaker { Speaker }

with test_tabs, Speaker = Earplugs {}

const no_hunts = `{"chosen":"jade","hunts":[]}`

test "an unreadable save is announced until a reload, and doesn't lift the mute" {
  tab = open_game()
  try_nudge(tab, 12, 6)
  tab.click("Mute")
  tab.store(:local, "shelf", no_hunts)
  tab.reload()
  expect is_told_unreadable(tab) and text_of(tab, "#count") == "0 nudges"
  expect tab.texts(css("[role=tab] small")) == List.filled(6, Text("Chirping"))
  start_nudge(tab, 0, 1)
  expect not is_heard()
  wait(1m)
  expect is_told_unreadable(tab)
  tab.reload()
  expect not is_told_unreadable(tab) and text_of(tab, "#count") == "1 nudge"
  expect tab.stored(:local, "shelf.unread") == no_hunts
}

// An open tab may be told of a write to its storage, or miss it, as a frozen one does.
type Discovery = at_load | heard | missed
type Move = nudge | pick | peek | light | wind_up

fn damage(tab: BrowserTab, text: Str, discovery: Discovery) {
  tab.store(:local, "shelf", text, is_heard: discovery != :missed)
  if discovery == :at_load { tab.reload() }
  wait(20ms)
  if discovery != :missed { expect is_told_unreadable(tab) }
}

fn make(tab: BrowserTab, move: Move) {
  match move {
    :nudge => start_nudge(tab, 0, 1)
    :pick => choose(tab, "Jade")
    :peek => tab.click("Peek inside")
    :light => tab.click("Light the lantern")
    :wind_up => tab.click("Wind it up")
  }
}

test "no move replaces an unreadable save without a notice, however the page comes upon it" {
  (discovery, move) = (each(Discovery.all), each(Move.all))
  tab = open_game()
  if move == :wind_up {
    // A new game has nothing to wind up.
    if discovery == :at_load { return }
    try_nudge(tab, 12, 6)
  }

  damage(tab, no_hunts, discovery)
  make(tab, move)
  expect is_told_unreadable(tab) and tab.stored(:local, "shelf.unread") == no_hunts
}

test "each kind of damage is announced" {
  tab = open_game()
  try_nudge(tab, 7, 6)
  good = tab.stored(:local, "shelf") else panic("a nudge is saved")
  nudge = `{"timing":7,"strength":6}`
  text = each(
    Text(""),
    Text("null"),
    Text(good.first_bytes(good.size - 1)),
    good.replace("midnight", "silver"),
    good.replace(nudge, `{"timing":20,"strength":6}`),
    good.replace(nudge, "{nudge},{nudge}"),
  )

  damage(tab, text, :at_load)
  expect text_of(tab, "#count") == "0 nudges"
}

test "a dismissed notice comes back for fresh damage, and not for the same" {
  tab = open_game()
  damage(tab, no_hunts, each(Discovery.at_load, Discovery.heard))
  tab.click("Dismiss")
  is_replaced = each(false, true)
  if is_replaced { make(tab, :pick) }
  wait(1s)
  expect not is_told_unreadable(tab)
  text = if is_replaced { no_hunts } else { "other damage" }
  damage(tab, text, each(Discovery.heard, Discovery.missed))
  make(tab, :nudge)
  expect is_told_unreadable(tab) and tab.stored(:local, "shelf.unread") == text
}

test "the notice comes into view on a phone that's scrolled down, and covers nothing" {
  tab = open_game()
  tab.resize(390, 664)
  tab.scroll_by(css("h1"), 0.0, 300.0)
  wait(1s)
  expect tab.bounding_box(css("nav")).y < 0.0
  damage(tab, no_hunts, each(Discovery.at_load, Discovery.heard))
  wait(1s)
  box = tab.bounding_box(css(".alert"))
  expect box.y >= 0.0 and box.y + box.height <= tab.bounding_box(css("nav")).y
  expect not tab.overflows_horizontally(css("html, .alert"))
}
