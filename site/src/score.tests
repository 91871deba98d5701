import ./beat { Setting }
import ./cricket { Cricket }

test "sounds that start together never overload the speaker" (cricket: Cricket) {
  hardest = playback.nudged(cricket, Setting { timing: 0, strength: 12 })
  sounds = sounds_at(hardest, 100)
  expect sounds == [:click, :chirp(cricket.breed, 1.0), :knock(12)]
  expect sounds.flat_map(tones).filter(tone => tone.delay == 0.0).sum(tone => tone.volume) < 1.0
}

test "every sound begins on its tick, so the ear hears the shift that's measured" {
  sound = each([Sound.click, Sound.knock(1)] + Breed.all.map(breed => Sound.chirp(breed, 0.05)))
  expect tones(sound).any(tone => tone.delay == 0.0 and tone.volume > 0.0)
}
