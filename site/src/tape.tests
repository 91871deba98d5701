import test_tabs { BrowserTab, css }
import ./beat { Setting }
import ./player { Earplugs, choose, taped_chirps, tick_at, try_nudge }
import ./setup { hunt_for, open_game }
import ./speaker { Speaker }

with test_tabs, Speaker = Earplugs {}

fn expect_wave(tab: BrowserTab, selector: Str, recording: Recording) {
  points = (tab.attribute(css(selector), "points") else "").split(' ').list().map(it => Text(it))
  expect points.size == 800
  for tick, point in points {
    (x, some(y)) = point.cut(',') else panic("{point} isn't a point")
    movement = recording.movement_at(tick)
    height = 34.0 * movement.position().1 / (1.0 + movement.size())
    expect tick_at(x).is_near(F64(tick), 0.1)
    expect (y.to_float() else 0.0).is_near(62.0 - height, 0.051)
  }
}

test "the tape draws every movement and chirp of the trial, against the settled rhythm" {
  (timing, strength) = each((8, 6), (8, 7), (19, 12))
  tab = open_game()
  choose(tab, "Midnight")
  try_nudge(tab, timing, strength)
  recording = trial.record(hunt_for(:midnight).cricket, Setting { timing, strength })
  expect_wave(tab, ".trace", recording)
  expect_wave(tab, ".ghost", trial.undisturbed())
  expect taped_chirps(tab) == recording.chirps
  for beat in 0..=8 {
    expect tab.count(css("#tape .click[d^='M{56 + 55 * beat} ']")) == 1
  }
}
