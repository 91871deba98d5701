import test_tabs { open_tab, wait }
import ./cricket { Breed }
import ./player { Earplugs, choose, is_heard, start_nudge, text_of, times_of }
import ./setup { open_game }

with test_tabs, Speaker = Earplugs {}

// Each nudge is straight across the swing. On paper it moves the chirp by 12.5 ticks one way or the
// other, plus 0.173 of the twist, and the chirp comes on the next whole tick.
table Example | timing: Int | strength: Int | beat_ms: Int | shift: Int | words: Str {
  tin         | 7           | 6             | 800          | 13         | "104 ms after"
  copper      | 15          | 3             | 740          | 16         | "118 ms after"
  brass       | 14          | 10            | 680          | 7          | "48 ms after"
  jade        | 5           | 9             | 780          | 22         | "172 ms after"
  garnet      | 10          | 4             | 620          | -23        | "143 ms before"
  midnight    | 3           | 7             | 700          | 27         | "189 ms after"
}

test "the chirps that are played trail the clicks by the shift that's shown" {
  breed = each(Breed.all)
  example = Example.all[Int(breed)]
  tab = open_game()
  tab.set_frame_rate(each(60, 5))
  choose(tab, breed.title)
  start_nudge(tab, example.timing, example.strength)
  wait(Duration.from_ms(example.beat_ms * 103 / 10))
  clicks = times_of(sound => sound is :click)
  chirps = times_of(sound => sound is :chirp(_, _))
  knocks = times_of(sound => sound == :knock(example.strength))
  expect clicks.size == 11 and chirps.size == 11 and knocks.size == 1
  percent = F64(example.beat_ms) / 100.0
  expect (knocks[0] - clicks[0]).is_near(F64(100 + 5 * example.timing) * percent, 0.01)
  for i, click in clicks {
    expect (click - clicks[0]).is_near(F64(example.beat_ms * i), 0.01)

    // A twisted cricket takes a few beats to reach its shift.
    if 2 <= i < 7 and breed != :tin { continue }
    expect (chirps[i] - click).is_near(if i < 2 { 0.0 } else { F64(example.shift) * percent }, 0.01)
  }

  side = if example.shift < 0 { "ahead" } else { "behind" }
  expect text_of(tab, "#verdict") == "{example.shift.abs()}% {side}"
  expect text_of(tab, "#detail") == "It recovered, and now chirps {example.words} each click."
}

test "finding the spot brings real quiet" {
  tab = open_game()
  start_nudge(tab, 12, 6)
  wait(12s)
  expect Speaker.play.calls.count(call => call.args.sound is :chirp(_, _)) == 2
  expect Speaker.play.calls.count(call => call.args.sound is :click) == 8
}

test "skipping doesn't play the sounds that were skipped" {
  tab = open_game()
  start_nudge(tab, 7, 6)
  canceled = Speaker.cancel.calls.size
  tab.click("Skip to the result")
  wait(2s)
  expect Speaker.cancel.calls.size == canceled + 1 and Speaker.play.calls.size > 0
  expect not Speaker.play.calls.any(call => call.args.sound is :knock(_))
}

test "the page is silent until it's asked, and a nudge doesn't unmute it" {
  tab = open_game()
  wait(2s)
  expect Speaker.play.calls.is_empty()
  tab.click("Turn sound on")
  wait(1s)
  played = Speaker.play.calls.size
  expect played > 0
  canceled = Speaker.cancel.calls.size
  tab.click("Mute")
  expect Speaker.cancel.calls.size == canceled + 1
  start_nudge(tab, 7, 6)
  wait(2s)
  expect Speaker.play.calls.size == played
}

test "Mute lasts through a reload, and holds in a new tab" {
  tab = open_game()
  start_nudge(tab, 7, 6)
  expect is_heard()
  tab.click("Mute")
  played = Speaker.play.calls.size
  tab.reload()
  start_nudge(tab, 11, 6)
  wait(7s)
  expect text_of(tab, "#verdict") == "23% behind" and text_of(tab, "#count") == "2 nudges"
  start_nudge(open_tab("/"), 3, 1)
  wait(2s)
  expect Speaker.play.calls.size == played
}

test "a newcomer can mute before anything has sounded" {
  tab = open_tab("/")
  wait(1s)
  tab.click("Mute")
  start_nudge(tab, 7, 6)
  wait(7s)
  expect Speaker.play.calls.is_empty() and text_of(tab, "#count") == "1 nudge"
}

test "a newcomer can listen without nudging" {
  tab = open_tab("/")
  tab.click("Turn sound on")
  wait(3200ms)
  clicks = times_of(sound => sound is :click)
  expect clicks.size >= 4 and times_of(sound => sound is :chirp(_, _)) == clicks
  expect text_of(tab, "#count") == "0 nudges"
}

test "another tab's Mute silences a trial, and its sound is back only with the next nudge" {
  (first, second) = (open_game(), open_tab("/"))
  start_nudge(first, 7, 6)
  expect is_heard()
  canceled = Speaker.cancel.calls.size
  second.click("Mute")
  played = Speaker.play.calls.size
  wait(7s)
  expect Speaker.cancel.calls.size > canceled and Speaker.play.calls.size == played
  expect text_of(first, "#verdict") == "13% behind"
  second.click("Turn sound on")
  expect is_heard()
  second.close()
  expect not is_heard()
  start_nudge(first, 11, 6)
  expect is_heard()
}

test "Mute works in its own tab when nothing can be saved" {
  tab = open_game()
  tab.set_storage_full(true)
  start_nudge(tab, 7, 6)
  expect is_heard()
  tab.click("Mute")
  start_nudge(tab, 11, 6)
  expect not is_heard()
}

test "a tab that wasn't told of another's Mute falls silent all the same" {
  tab = open_game()
  start_nudge(tab, 7, 6)
  expect is_heard()
  tab.store(:local, mute_key, "yes", is_heard: false)
  expect not is_heard() and not tab.is_visible("Mute")
}

test "a hidden tab stays silent if it was muted and unmuted meanwhile" {
  (first, second) = (open_game(), open_tab("/"))
  start_nudge(first, 7, 6)
  first.hide()
  second.click("Mute")
  second.click("Turn sound on")
  second.close()
  first.show()
  expect not is_heard()
}

test "a frozen tab stays silent if it was muted and unmuted meanwhile" {
  (frozen, elsewhere) = (open_game(), open_tab("/", browser: "other"))
  start_nudge(frozen, 7, 6)
  elsewhere.click("Mute")
  elsewhere.click("Turn sound on")
  elsewhere.hide()

  // It wakes to find what another tab's two presses have left in storage.
  for key in elsewhere.stored_keys(:local) {
    frozen.store(:local, key, elsewhere.stored(:local, key), is_heard: false)
  }

  expect not is_heard()
  start_nudge(frozen, 11, 6)
  expect is_heard()
}

test "the keyboard keeps its place when a newcomer mutes" {
  tab = open_tab("/")
  tab.press_in("Mute", "enter")
  expect tab.is_focused("Turn sound on")
}
