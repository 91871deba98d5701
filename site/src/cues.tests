import test_tabs { open_tab, wait }
import ./cricket { Breed }
import ./player { Earplugs, choose, start_nudge, text_of, times_of }
import ./setup { open_game }

with test_tabs, Speaker = Earplugs {}

// Each nudge is straight across the swing. On paper it moves the chirp by 12.5 ticks one way or the
// other, plus 0.173 of the twist, and the chirp comes on the next whole tick.
table Example | timing: Int | strength: Int | beat_ms: Int | shift: Int | words: Str {
  tin         | 7           | 6             | 800          | 13         | "104 ms after"
  copper      | 15          | 3             | 740          | 16         | "118 ms after"
  brass       | 14          | 10            | 680          | 7          | "48 ms after"
  jade        | 5           | 9             | 780          | 22         | "172 ms after"
  garnet      | 10          | 4             | 620          | -23        | "143 ms before"
  midnight    | 3           | 7             | 700          | 27         | "189 ms after"
}

test "the chirps that are played trail the clicks by the shift that's shown" {
  breed = each(Breed.all)
  example = Example.all[Int(breed)]
  tab = open_game()
  tab.set_frame_rate(each(60, 5))
  choose(tab, breed.title)
  start_nudge(tab, example.timing, example.strength)
  wait(Duration.from_ms(example.beat_ms * 103 / 10))
  clicks = times_of(sound => sound is :click)
  chirps = times_of(sound => sound is :chirp(_, _))
  knocks = times_of(sound => sound == :knock(example.strength))
  expect clicks.size == 11 and chirps.size == 11 and knocks.size == 1
  percent = F64(example.beat_ms) / 100.0
  expect (knocks[0] - clicks[0]).is_near(F64(100 + 5 * example.timing) * percent, 0.01)
  for i, click in clicks {
    expect (click - clicks[0]).is_near(F64(example.beat_ms * i), 0.01)

    // A twisted cricket takes a few beats to reach its shift.
    if 2 <= i < 7 and breed != :tin { continue }
    expect (chirps[i] - click).is_near(if i < 2 { 0.0 } else { F64(example.shift) * percent }, 0.01)
  }

  side = if example.shift < 0 { "ahead" } else { "behind" }
  expect text_of(tab, "#verdict") == "{example.shift.abs()}% {side}"
  expect text_of(tab, "#detail") == "It recovered, and now chirps {example.words} each click."
}

test "finding the spot brings real quiet" {
  tab = open_game()
  start_nudge(tab, 12, 6)
  wait(12s)
  expect Speaker.play.calls.count(call => call.args.sound is :chirp(_, _)) == 2
  expect Speaker.play.calls.count(call => call.args.sound is :click) == 8
}

test "skipping doesn't play the sounds that were skipped" {
  tab = open_game()
  start_nudge(tab, 7, 6)
  canceled = Speaker.cancel.calls.size
  tab.click("Skip to the result")
  wait(2s)
  expect Speaker.cancel.calls.size == canceled + 1 and Speaker.play.calls.size > 0
  expect not Speaker.play.calls.any(call => call.args.sound is :knock(_))
}

test "a newcomer can listen without nudging" {
  tab = open_tab("/")
  tab.click("Turn sound on")
  wait(3200ms)
  clicks = times_of(sound => sound is :click)
  expect clicks.size >= 4 and times_of(sound => sound is :chirp(_, _)) == clicks
  expect text_of(tab, "#count") == "0 nudges"
}
