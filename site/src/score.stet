// What's heard at each tick, and the pure tones that each sound is made of.
import ./beat { Setting, Strength, strengths, ticks_per_beat }
import ./cricket { Breed, Cricket }
import ./playback { Playback }
import ./trial

pub type Sound = click | chirp(breed: Breed, swing: F64) | knock(Strength)

// A sine wave that glides from `hz` to `end_hz` as it dies away. Its times are in seconds.
pub data Tone { hz: F64, end_hz: F64, length: F64, volume: F64, delay: F64 = 0.0 }

const pulse_gap = 0.032

pub fn sounds_at(playback: Playback, tick: Size) -> List<Sound> {
  // Each chirp of the recording sounds once, on its own tick and in its own breed's voice.
  claim result.count(sound => sound is :chirp(_, _))
    == if playback.recording.chirps_at(tick) { 1 } else { 0 }
  claim every sound in result {
    if sound is :chirp(breed, _) { breed == playback.cricket.breed }
  }

  // The click keeps the beat that shifts are measured against, and the knock is the nudge.
  claim result.has(:click) == (tick % ticks_per_beat == 0 and not playback.is_hushed_at(tick))
  claim every strength: Strength {
    result.has(:knock(strength))
      == (playback.nudge_tick() == tick and playback.setting?.strength == strength)
  }

  var sounds = List<Sound>()
  if tick % ticks_per_beat == 0 and not playback.is_hushed_at(tick) { sounds.push(:click) }
  if playback.recording.chirps_at(tick) {
    // A nudge may land on this same tick, but it's the swing before it that made the chirp.
    swing = playback.recording.movement_at(max(tick - 1, 0)).size()
    sounds.push(:chirp(playback.cricket.breed, swing))
  }

  if playback.setting is some(setting) and tick == trial.nudge_tick(setting) {
    sounds.push(:knock(setting.strength))
  }

  sounds
}

// However long the player listens, the cricket never chirps after the nudge at its spot, and once
// that trial is over there's no sound at all.
pub proof fn the_spot_brings_quiet(playback: Playback, tick: Size) {
  spec spot = playback.cricket.quiet_spot()

  require playback.setting == spot and tick > trial.nudge_tick(spot)

  claim every sound in sounds_at(playback, tick) { sound == :click and tick < playback.end_tick() }
}

// A player who's in a hurry is told the same result, and hears the same cricket for as long as they
// listen. Only the clicks after a win are missing.
pub proof fn a_quick_trial_is_the_same_trial(cricket: Cricket, setting: Setting, tick: Size) {
  spec quick = playback.nudged(cricket, setting, length: :quick)
  spec full = playback.nudged(cricket, setting, length: :full)

  claim quick.stage_at(quick.end_tick()) == full.stage_at(800)
  claim if tick < quick.end_tick() { quick.stage_at(tick) == full.stage_at(tick) }
  claim if tick < 400 or setting != cricket.quiet_spot() {
    identical(sounds_at(quick, tick), sounds_at(full, tick))
  }
}

// Each sound comes from its own side of the picture, which makes their order easier to hear.
pub table pan(sound: Sound) -> F64 {
  :click => 0.5
  else   => -0.35
}

pub fn tones(sound: Sound) -> List<Tone> {
  match sound {
    :click => [
      Tone { hz: 1050.0, end_hz: 900.0, length: 0.06, volume: 0.25 },
      Tone { hz: 1700.0, end_hz: 1500.0, length: 0.025, volume: 0.1 },
    ]
    :chirp(breed, swing) => trill(breed, swing)
    :knock(strength) => clank(F64(strength) / F64(strengths))
  }
}

// A chirp from a small swing is faint and flat, and one from a wild swing is loud and sharp.
fn trill(breed: Breed, swing: F64) -> List<Tone> {
  vigor = min(swing, 1.5)
  hz = F64(breed.hz) * (0.8 + 0.2 * vigor)
  List.filled_by(breed.pulses, pulse => {
    Tone {
      hz,
      end_hz: hz * 0.94,
      length: 0.07,
      volume: 0.14 * vigor,
      delay: F64(pulse) * pulse_gap,
    }
  })
}

fn clank(force: F64) -> List<Tone> {
  [
    Tone { hz: 220.0, end_hz: 70.0, length: 0.25, volume: 0.1 + 0.2 * force },
    Tone { hz: 587.0, end_hz: 580.0, length: 0.5, volume: 0.03 + 0.08 * force },
    Tone { hz: 1390.0, end_hz: 1380.0, length: 0.3, volume: 0.05 * force },
  ]
}
