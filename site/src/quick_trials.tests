// Quick trials, as the page plays them.
import test_tabs { BrowserTab, css, open_tab, wait }
import ./beat { Setting }
import ./player {
  Earplugs, aim, choose, click_square, pen, start_nudge, taped_chirps, text_of, tile, times_of,
  try_nudge,
}
import ./setup { hunt_for, open_game, open_quick_game }
import ./speaker { Speaker }

with test_tabs, Speaker = Earplugs {}

// When each chirp and each click sounded, in milliseconds from the first click.
fn rhythm() -> (List<Int>, List<Int>) {
  clicks = times_of(sound => sound is :click)
  chirps = times_of(sound => sound is :chirp(_, _))
  (
    chirps.map(at => (at - clicks[0]).round().to_int_clamped()),
    clicks.map(at => (at - clicks[0]).round().to_int_clamped()),
  )
}

test "a quick miss has all its results after four beats, and the rhythm carries on" {
  tab = open_quick_game()
  tab.click("Light the lantern")
  start_nudge(tab, 7, 6)
  canceled = Speaker.cancel.calls.size
  wait(3100ms)
  expect text_of(tab, "#verdict") == "Listen…" and text_of(tab, "#places") == "160 places left"
  expect tab.count(css(".tile")) == 0 and text_of(tab, "#count") == "0 nudges and the lantern"
  expect tab.attribute(css(".countdown"), "pathLength") == "400"
  (filled, whole) = (tab.attribute(css(".countdown"), "stroke-dasharray") else "").cut(' ')
  expect filled.to_int() is some(385..=387) and whole == "400"
  wait(200ms)
  expect text_of(tab, "#verdict") == "13% behind" and text_of(tab, "#places") == "62 places left"
  expect tab.count(tile(7, 6)) == 1 and text_of(tab, "#count") == "1 nudge and the lantern"
  expect tab.count(css(".chirp")) == 4 and tab.count(css(".countdown")) == 0
  wait(1s)
  expect rhythm() == ([0, 800, 1704, 2504, 3304, 4104], [0, 800, 1600, 2400, 3200, 4000])
  expect tab.count(css(".chirp")) == 4 and pen(tab) == 400
  expect Speaker.cancel.calls.size == canceled
}

test "a quick trial can be skipped, and a quick win stops the click and sets a best" {
  tab = open_quick_game()
  try_nudge(tab, 7, 6)
  expect text_of(tab, "#verdict") == "13% behind" and pen(tab) == 400
  aim(tab, 12, 6)
  earlier = times_of(sound => sound is :click).size
  tab.click("Nudge")
  wait(3100ms)
  expect text_of(tab, "#verdict") == "Listen…" and tab.count(css(".tile")) == 1
  expect text_of(tab, "[aria-selected=true]") == "Tin Chirping" and not tab.is_visible("Wind it up")
  wait(200ms)
  expect text_of(tab, "#verdict") == "Quiet, at last."
  expect text_of(tab, "[aria-selected=true]") == "Tin Best: 2 nudges"
  expect text_of(tab, "#places") == "You found it with 62 places left."
  wait(5s)
  clicks = times_of(sound => sound is :click)[earlier..]
  expect clicks.size == 4 and (clicks[3] - clicks[0]).is_near(2400.0, 0.01)
  expect pen(tab) == 400
  tab.click("Wind it up")
  expect tab.is_checked("Quick trials") and pen(tab) == 800
}

test "a trial that's under way keeps its length, whichever tab changes the choice" {
  set_time_limit(120s)
  tab = open_game()
  chooser = if each(true, false) { tab } else { open_tab("/") }
  start_nudge(tab, 17, 6)
  wait(1s)
  chooser.click("Quick trials")
  wait(5300ms)
  expect text_of(tab, "#verdict") == "Listen…" and tab.is_checked("Quick trials")
  wait(200ms)
  expect text_of(tab, "#verdict") == "12% ahead"
  start_nudge(tab, 11, 6)
  wait(1s)
  chooser.click("Quick trials")
  for pause in [2300ms, 3700ms] {
    wait(pause)
    expect text_of(tab, "#verdict") == "23% behind" and text_of(tab, "#count") == "2 nudges"
  }
}

test "a chirp on the fifth click is past the end of a quick trial's tape" {
  tab = open_quick_game()
  try_nudge(tab, 12, 5)
  expect text_of(tab, "#verdict") == "In step" and tab.count(css(".chirp")) == 4
}

test "changing the choice never upsets the rhythm, before a verdict or after it" {
  set_time_limit(120s)
  tab = if each(true, false) { open_quick_game() } else { open_game() }
  other = open_tab("/")
  start_nudge(tab, 7, 6)
  canceled = Speaker.cancel.calls.size
  for turn in 0..15 {
    wait(500ms)
    [tab, other][turn % 2].click("Quick trials")
  }

  (chirps, clicks) = rhythm()
  expect clicks == List.filled_by(10, beat => 800 * beat)
  expect chirps == clicks.map(click => if click < 1600 { click } else { click + 104 })
  expect Speaker.cancel.calls.size == canceled
}

// Until something is saved, each tab has crickets of its own.
test "choosing in one new tab doesn't upset the rhythm in another" {
  (listener, chooser) = (open_tab("/"), open_tab("/"))
  listener.click("Turn sound on")
  wait(1300ms)
  chooser.click("Quick trials")
  wait(2s)
  expect listener.is_checked("Quick trials") and rhythm().1 == [0, 800, 1600, 2400]
}

test "a quick win's tape has four beats only in its own tab, and until the cricket is put away" {
  (tab, other) = (open_quick_game(), open_tab("/"))
  try_nudge(tab, 12, 6)
  expect pen(tab) == 400 and pen(other) == 800
  for breed in ["Copper", "Tin"] { choose(tab, breed) }
  expect text_of(tab, "#verdict") == "Quiet, at last."
  expect pen(tab) == 800 and tab.is_checked("Quick trials")
}

test "a click that cuts a quick win short leaves that win's tape" {
  tab = open_quick_game()
  click_square(tab, 12, 6)
  wait(500ms)
  click_square(tab, 3, 3)
  expect text_of(tab, "#verdict") == "Quiet, at last." and text_of(tab, "#count") == "1 nudge"
  expect text_of(tab, "[aria-selected=true]") == "Tin Best: 1 nudge"
  expect text_of(tab, ".controls b") == "60% | 6" and pen(tab) == 400
}

fn expect_last_chirp_like(tab: BrowserTab, timing: Int, strength: Int) {
  color = tab.attribute(tile(timing, strength, part: "rect"), "fill")
  expect tab.attribute(css(".chirp:last-of-type"), "fill") == color
}

test "a quick miss of Garnet's goes on until its last chirp has its square's color" {
  tab = open_quick_game(hunts: [hunt_for(:garnet, spot: Setting { timing: 19, strength: 6 })])
  choose(tab, "Garnet")
  start_nudge(tab, 19, 7)
  wait(3600ms)
  expect text_of(tab, "#verdict") == "Listen…" and tab.count(css(".tile")) == 0
  expect text_of(tab, "#count") == "0 nudges"
  (filled, whole) = (tab.attribute(css(".countdown"), "stroke-dasharray") else "").cut(' ')
  expect filled.to_int() is some(575..=580) and whole == "600"
  expect tab.attribute(css(".countdown"), "pathLength") == "600"
  wait(200ms)
  expect text_of(tab, "#verdict") == "9% behind" and text_of(tab, "#count") == "1 nudge"
  expect taped_chirps(tab) == [0, 100, 297, 408, 509] and pen(tab) == 600
  expect_last_chirp_like(tab, 19, 7)
}

test "a quick miss of Midnight's can take seven beats" {
  tab = open_quick_game(hunts: [hunt_for(:midnight, spot: Setting { timing: 19, strength: 10 })])
  choose(tab, "Midnight")
  start_nudge(tab, 19, 9)
  wait(4800ms)
  expect text_of(tab, "#verdict") == "Listen…"
  wait(200ms)
  expect text_of(tab, "#verdict") == "7% behind" and pen(tab) == 700
  expect taped_chirps(tab).size == 8 and taped_chirps(tab).last() == 607
  expect_last_chirp_like(tab, 19, 9)
}

test "a quick miss that's slow to settle has one tape and one rhythm, played out or skipped" {
  tab = open_quick_game()
  choose(tab, "Midnight")
  start_nudge(tab, 8, 6)
  wait(3400ms)
  expect text_of(tab, "#verdict") == "Listen…"
  wait(200ms)
  expect text_of(tab, "#verdict") == "22% behind"
  expect tab.name_of(tile(8, 6)) == "Timing 40%, strength 6: 22% behind"
  expect taped_chirps(tab) == [0, 100, 175, 240, 325, 422] and pen(tab) == 500
  wait(900ms)
  expect rhythm().0 == [0, 700, 1225, 1680, 2275, 2954, 3654, 4354]
  expect tab.count(css(".chirp")) == 6

  // Skipping goes straight to the settled rhythm.
  try_nudge(tab, 8, 6)
  expect taped_chirps(tab) == [0, 100, 175, 240, 325, 422] and pen(tab) == 500
  wait(3s)
  clicks = times_of(sound => sound is :click).reversed()
  chirps = times_of(sound => sound is :chirp(_, _)).reversed()
  for i in 0..5 { expect (chirps[i] - clicks[i]).is_near(154.0, 0.01) }
}
