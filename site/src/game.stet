// The state of the game, and what the player can do to it.
import ./beat { Setting }
import ./cricket { Cricket }
import ./cues
import ./hunt { Hunt }
import ./playback { Playback }
import ./trial { trial_ticks }

pub var current = Hunt(Cricket { breed: :tin, swing: 6, lever: 2 })
pub var aim = Setting { timing: 5, strength: 9 }
pub var playing = playback.left_alone(@current.cricket)
var ticks_played = 0.0

pub live marks = @current.marks()
pub live tick = Size(@ticks_played.to_int_clamped())
pub live stage = @playing.stage_at(@tick)

task keep_time {
  var last_frame = await Window.next_frame()
  loop {
    now = await Window.next_frame()

    // A hidden tab gets no frames, so time stops where the sound that was sent ahead runs out.
    run_to(@ticks_played + min(now - last_frame, cues.lookahead_ms) / @playing.tick_ms())
    cues.send(@playing, @ticks_played, now)
    last_frame = now
  }
}

// A nudge goes on the chart at the moment that its trial ends.
fn run_to(ticks: F64) {
  was_under_way = @stage.is_under_way()
  @ticks_played = ticks
  if was_under_way and @stage is :over(_) and @playing.setting is some(setting) {
    @current.note(setting)
  }
}

fn play(take next: Playback) {
  @playing = next
  @ticks_played = 0.0
  cues.jump_to(0)
}

pub fn aim_at(setting: Setting) { @aim = setting }

pub fn skip_to_result() {
  if not @stage.is_under_way() { return }
  run_to(F64(trial_ticks))
  cues.jump_to(trial_ticks)
}

// A trial that's cut short still counts. If it was the one that brings quiet, the quiet stands.
pub fn nudge() {
  cues.start_unless_muted()
  if @stage.is_under_way() {
    skip_to_result()
    if @stage == :over(:quiet) {
      @aim = @playing.cricket.quiet_spot()
      return
    }
  }

  play(playback.nudged(@current.cricket, @aim))
}
