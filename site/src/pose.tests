import ./beat { Setting }
import ./cricket { Cricket }

const tin = Cricket { breed: :tin, swing: 6, lever: 2 }

test "the mallet lands at the nudge, and the wings fly up at the shifted chirp" {
  late = playback.nudged(tin, Setting { timing: 7, strength: 6 })
  expect of_mallet(late, 100) == 12.0 and of_mallet(late, 134) > 0.0
  expect of_mallet(late, 135) == 0.0
  expect of_cricket(late, 912).wing == 0.0 and of_cricket(late, 913).wing == 20.0
}

test "nothing moves once the cricket is hushed" (later: u16) {
  hushed = playback.nudged(tin, tin.quiet_spot())
  expect of_metronome(hushed, 750) != 0.0
  expect of_metronome(hushed, 800 + Int(later)) == 0.0
  expect of_cricket(hushed, 800 + Int(later)) == of_cricket(hushed, 800)
}

test "the metronome's arm is upright on each click, and swings out between them" (beats: u8) {
  calm = playback.left_alone(tin)
  expect of_metronome(calm, 100 * Int(beats)).is_near(0.0, 1e-9)
  expect of_metronome(calm, 100 * Int(beats) + 50).abs() == 24.0
}
