// What's being played, and how far it has got. The picture and the sound both go by this.
import ./cues
import ./playback { Playback }
import ./saving
import ./trial { trial_ticks }

pub var playing = playback.left_alone(saving.shelf.current().cricket)
var ticks_played = 0.0
var last_frame: F64? = none

pub live tick = Size(@ticks_played.to_int_clamped())
pub live stage = @playing.stage_at(@tick)

task keep_time {
  loop {
    now = await Window.next_frame()

    // A hidden tab gets no frames, so time stops where the sound that was sent ahead runs out.
    elapsed = min(now - (@last_frame else now), cues.lookahead_ms)
    @ticks_played += elapsed / @playing.tick_ms()
    cues.send(@playing, @ticks_played, now)
    @last_frame = now
  }
}

pub fn play(take next: Playback, from: Size = 0) {
  @playing = next
  jump_to(from)
}

// Even a quick trial skips to the end of its recording, where the rhythm has settled.
pub fn skip_to_result() {
  if @stage.is_under_way() { jump_to(trial_ticks) }
}

// Time goes on from the next frame, so that a slow one can't leave the first sounds behind.
fn jump_to(tick: Size) {
  @ticks_played = F64(tick)
  @last_frame = none
  cues.jump_to(tick)
}
