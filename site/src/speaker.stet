// Plays sounds through Web Audio. It's behind a port so that a test can listen in.
import browser
import ./score { Sound, Tone }

pub port Speaker {
  // A browser allows sound only after a click or a key press, so call this from one.
  wake()

  // `at_ms` is on the clock that frames use.
  play(sound: Sound, at_ms: F64)

  // Drops whatever is still to come.
  cancel()
}

// Everything is played this many seconds later than the device's buffer needs, so that a sound
// that's due at once isn't clipped.
const headroom = 0.04

// How many seconds further the sound may fall behind the picture, to keep its rhythm.
const longest_lag = 0.5

var audio: AudioContext? = none
var output: GainNode? = none
var clock_offset = 0.0

pub data WebAudio {}

pub WebAudio is Speaker {
  fn wake(self) { start_audio() }

  fn play(self, sound: Sound, at_ms: F64) { schedule(sound, at_ms) }

  fn cancel(self) { fade_out() }
}

action start_audio() {
  overlap if running

  if @audio is none and window.supports("AudioContext") { @audio = AudioContext() }
  context = @audio else return
  await context.resume()
}

fn schedule(sound: Sound, at_ms: F64) {
  context = @audio else return

  // A suspended context would save its sounds up, and then play them all at once.
  if context.state != :running { return }
  is_first = @output is none
  panner = StereoPannerNode(context, pan: score.pan(sound))
  panner.connect(open_output(context))
  start = audio_time(context, at_ms, is_first)
  for tone in score.tones(sound) { ring(context, tone, start + tone.delay).connect(panner) }
}

fn open_output(context: AudioContext) -> GainNode {
  if @output is some(output) { return output }
  node = GainNode(context)
  node.connect(context.destination)
  @output = node
  node
}

fn fade_out() {
  context = @audio else return
  node = @output.take() else return
  node.gain.set_target_at_time(0.0, context.current_time, 0.005)
}

// The audio clock moves a buffer at a time, so following it would make the rhythm stumble. The
// offset is corrected for the first sound after a silence, when nobody can hear that. Later on, it
// changes only if it would put a sound in the past, or far behind the picture.
fn audio_time(context: AudioContext, at_ms: F64, is_first: Bool) -> F64 {
  at = at_ms / 1000.0
  latency = context.base_latency + headroom
  now = context.current_time
  ideal = now + latency + max(at - window.performance.now() / 1000.0, 0.0)
  earliest = if is_first { now + latency } else { now }
  latest = ideal + if is_first { latency } else { longest_lag }
  if not (earliest <= at + @clock_offset <= latest) { @clock_offset = ideal - at }
  at + @clock_offset
}

fn ring(context: AudioContext, tone: Tone, start: F64) -> GainNode {
  end = start + tone.length
  envelope = GainNode(context, gain: 0.0)
  envelope.gain.set_value_at_time(0.0, start)
  envelope.gain.linear_ramp_to_value_at_time(tone.volume, start + 0.003)
  envelope.gain.exponential_ramp_to_value_at_time(0.001, end)

  // Without a frequency here, Chromium begins the tone with a blip at 440 Hz.
  wave = OscillatorNode(context, frequency: tone.hz)
  wave.frequency.set_value_at_time(tone.hz, start)
  wave.frequency.exponential_ramp_to_value_at_time(tone.end_hz, end)
  wave.connect(envelope)
  wave.start(start)
  wave.stop(end)
  envelope
}
