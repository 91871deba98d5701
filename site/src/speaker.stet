// Plays sounds through Web Audio. It's behind a port so that a test can listen in.
import browser
import ./score { Sound, Tone }

pub port Speaker {
  // A browser allows sound only after a click or a key press, so call this from one.
  wake()

  // `at_ms` is on the clock that frames use.
  play(sound: Sound, at_ms: F64)

  // Drops whatever is still to come.
  cancel()
}

// Everything is played this many seconds late, so that a sound that's due at once isn't clipped.
const latency = 0.05
const largest_drift = 0.04

var audio: AudioContext? = none
var output: GainNode? = none
var clock_offset = 0.0

pub data WebAudio {}

pub WebAudio is Speaker {
  fn wake(self) { start_audio() }

  fn play(self, sound: Sound, at_ms: F64) { schedule(sound, at_ms) }

  fn cancel(self) { fade_out() }
}

action start_audio() {
  overlap if running

  if @audio is none and window.supports("AudioContext") { @audio = AudioContext() }
  context = @audio else return
  await context.resume()
}

fn schedule(sound: Sound, at_ms: F64) {
  context = @audio else return

  // A suspended context would save its sounds up, and then play them all at once.
  if context.state != :running { return }
  panner = StereoPannerNode(context, pan: score.pan(sound))
  panner.connect(open_output(context))
  start = audio_time(context, at_ms)
  for tone in score.tones(sound) { ring(context, tone, start + tone.delay).connect(panner) }
}

fn open_output(context: AudioContext) -> GainNode {
  if @output is some(output) { return output }
  node = GainNode(context)
  node.connect(context.destination)
  @output = node
  node
}

fn fade_out() {
  context = @audio else return
  node = @output.take() else return
  node.gain.set_target_at_time(0.0, context.current_time, 0.005)
}

// The audio clock is read in jumps, so following it closely would make the rhythm stumble.
fn audio_time(context: AudioContext, at_ms: F64) -> F64 {
  offset = context.current_time - window.performance.now() / 1000.0
  if (offset - @clock_offset).abs() > largest_drift { @clock_offset = offset }
  max(at_ms / 1000.0 + @clock_offset + latency, context.current_time)
}

fn ring(context: AudioContext, tone: Tone, start: F64) -> GainNode {
  end = start + tone.length
  envelope = GainNode(context, gain: 0.0)
  envelope.gain.set_value_at_time(0.0, start)
  envelope.gain.linear_ramp_to_value_at_time(tone.volume, start + 0.003)
  envelope.gain.exponential_ramp_to_value_at_time(0.001, end)

  // Without a frequency here, Chromium begins the tone with a blip at 440 Hz.
  wave = OscillatorNode(context, frequency: tone.hz)
  wave.frequency.set_value_at_time(tone.hz, start)
  wave.frequency.exponential_ramp_to_value_at_time(tone.end_hz, end)
  wave.connect(envelope)
  wave.start(start)
  wave.stop(end)
  envelope
}
