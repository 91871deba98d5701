// Keeps the speaker supplied a little ahead of the picture, so that a slow frame can't upset the
// rhythm.
import ./playback { Playback }
import ./score
import ./speaker { Speaker }

pub const lookahead_ms = 250.0

const mute_key = "muted"

type Switch = untouched | on | off

var switch = Switch.untouched
var next_tick: Size = 0

pub live is_on = @switch == :on

pub fn toggle() {
  @switch = if @is_on { :off } else { :on }
  if @is_on { Speaker.wake() } else { Speaker.cancel() }
}

pub fn start_unless_muted() {
  if @switch == :off { return }
  @switch = :on
  Speaker.wake()
}

pub fn jump_to(tick: Size) {
  Speaker.cancel()
  @next_tick = tick
}

pub fn send(playback: Playback, ticks_played: F64, now_ms: F64) {
  // No sound is sent unless the mute that the tabs share has just been looked for, and isn't there.
  claim before Speaker.play(_, _) { last Storage.get(area: :local, key: mute_key) returned none }

  loop {
    due_in_ms = (F64(@next_tick) - ticks_played) * playback.tick_ms()
    if due_in_ms > lookahead_ms { return }
    if @is_on {
      for sound in score.sounds_at(playback, @next_tick) { Speaker.play(sound, now_ms + due_in_ms) }
    }

    @next_tick += 1
  }
}
