import test_tabs { wait }
import ./player { Earplugs, open_game, start_nudge, text_of }

with test_tabs, Speaker = Earplugs {}

test "the chirps that are played trail the clicks by the shift that's shown" {
  tab = open_game()
  tab.set_frame_rate(each(60, 5))
  start_nudge(tab, 7, 6)
  wait(8400ms)
  heard = Speaker.play.calls.map(call => (call.args.sound, call.args.at_ms))
  clicks = heard.filter(it => it.0 is :click).map(it => it.1)
  chirps = heard.filter(it => it.0 is :chirp(_, _)).map(it => it.1)
  knocks = heard.filter(it => it.0 is :knock(6)).map(it => it.1)
  expect clicks.size == 11 and chirps.size == 11 and knocks.size == 1
  expect (knocks[0] - clicks[0]).is_near(1080.0, 0.01)
  for i, click in clicks {
    expect (click - clicks[0]).is_near(800.0 * F64(i), 0.01)
    expect (chirps[i] - click).is_near(if i < 2 { 0.0 } else { 104.0 }, 0.01)
  }

  expect text_of(tab, "#verdict") == "13% behind"
}

test "finding the spot brings real quiet" {
  tab = open_game()
  start_nudge(tab, 12, 6)
  wait(12s)
  expect Speaker.play.calls.count(call => call.args.sound is :chirp(_, _)) == 2
  expect Speaker.play.calls.count(call => call.args.sound is :click) == 8
}

test "skipping doesn't play the sounds that were skipped" {
  tab = open_game()
  start_nudge(tab, 7, 6)
  canceled = Speaker.cancel.calls.size
  tab.click("Skip to the result")
  wait(2s)
  expect Speaker.cancel.calls.size == canceled + 1 and Speaker.play.calls.size > 0
  expect not Speaker.play.calls.any(call => call.args.sound is :knock(_))
}

test "the page is silent until it's asked, and a nudge doesn't unmute it" {
  tab = open_game()
  wait(2s)
  expect Speaker.play.calls.is_empty()
  tab.click("Turn sound on")
  wait(1s)
  played = Speaker.play.calls.size
  expect played > 0
  canceled = Speaker.cancel.calls.size
  tab.click("Mute")
  expect Speaker.cancel.calls.size == canceled + 1
  start_nudge(tab, 7, 6)
  wait(2s)
  expect Speaker.play.calls.size == played
}
