// Keeps the speaker supplied a little ahead of the picture, so that a slow frame can't upset the
// rhythm.
import storage
import ./playback { Playback }
import ./score
import ./speaker { Speaker }

pub const lookahead_ms = 250.0

// Every tab is muted while this key is in storage, whatever it holds. So there's nothing in it to
// damage, and lifting the mute needs no room.
const mute_key = "muted"

// The time of the latest mute stays after it's lifted, for a tab that was frozen through both.
const last_mute_key = "last-mute"

// A tab that's `ready` starts its sound at the next nudge. One is `muted_here` if its mute couldn't
// be saved.
type Switch = ready | on(last_mute: Text?) | muted | muted_here

var switch = if is_mute_saved() { Switch.muted } else { Switch.ready }
var next_tick: Size = 0

live other_tabs = storage.watch(mute_key, on.outside_change: follow_saved_mute())

pub live is_on = @switch is :on(_)
pub live is_ready = @switch == :ready

fn is_mute_saved() -> Bool { Storage.get(:local, mute_key) is not none }

// Returns whether this tab is still to be heard.
fn follow_saved_mute() -> ignorable Bool {
  if @switch is :on(last_mute) and last_mute != Storage.get(:local, last_mute_key) {
    Speaker.cancel()
    @switch = :ready
  }

  if is_mute_saved() {
    if @is_on { Speaker.cancel() }
    @switch = :muted
    return false
  }

  if @switch == :muted { @switch = :ready }
  @is_on
}

pub fn mute() {
  Speaker.cancel()
  @switch = if Storage.set(:local, mute_key, "yes") { :muted } else { :muted_here }
  if @switch == :muted { _ = Storage.set(:local, last_mute_key, "{Clock.now()}") }
}

pub fn turn_on() {
  _ = Storage.set(:local, mute_key, none)
  start()
}

pub fn start_unless_muted() {
  if @is_ready or @is_on { start() }
}

fn start() {
  @switch = :on(Storage.get(:local, last_mute_key))
  Speaker.wake()
}

pub fn jump_to(tick: Size) {
  Speaker.cancel()
  @next_tick = tick
}

pub fn send(playback: Playback, ticks_played: F64, now_ms: F64) {
  // No sound is sent unless the mute that the tabs share has just been looked for, and isn't there.
  claim before Speaker.play(_, _) { last Storage.get(area: :local, key: mute_key) returned none }

  // A tab that was frozen may not have been told of another's mute.
  is_heard = follow_saved_mute()
  loop {
    due_in_ms = (F64(@next_tick) - ticks_played) * playback.tick_ms()
    if due_in_ms > lookahead_ms { return }
    if is_heard {
      for sound in score.sounds_at(playback, @next_tick) { Speaker.play(sound, now_ms + due_in_ms) }
    }

    @next_tick += 1
  }
}
