// Runs in the page, after controls.js and ahead of the page's own script. The page's Web Audio
// renders into a buffer in place of a loudspeaker, and its clocks move only when `ear` says, so a
// busy machine can't change a result.
{
  const samplesPerMs = 48;
  const length = 14_000 * samplesPerMs;

  // As on a real device, the audio clock moves a block at a time, and starts long after the page's.
  let now = 5000;
  let audioStart = null;
  let audio = null;
  let rendering = null;
  let rendered = 0;
  let frameCallbacks = [];
  let frames = 0;
  const sent = [];

  performance.now = () => now;
  window.requestAnimationFrame = (callback) => frameCallbacks.push(callback);
  window.AudioContext = class extends OfflineAudioContext {
    constructor() {
      super(2, length, samplesPerMs * 1000);
      audio = this;
    }
    get state() {
      return now + ear.stallMs >= (audioStart ?? Infinity) ? "running" : "suspended";
    }
    get baseLatency() {
      return ear.block / this.sampleRate;
    }
    async resume() {
      audioStart ??= now + ear.wakingMs + ear.stallMs;
    }
  };

  // Each sound has a panner of its own.
  window.StereoPannerNode = class extends StereoPannerNode {
    constructor(...settings) {
      super(...settings);
      sent.push(this);
    }
  };

  const settle = () => scheduler.postTask(() => {}, { priority: "background" });

  function renderOn() {
    if (rendering) OfflineAudioContext.prototype.resume.call(audio);
    else rendering = audio.startRendering();
  }

  async function renderToNow() {
    const samples = (now - (audioStart ?? now)) * samplesPerMs;
    const due = Math.floor(samples / ear.block) * ear.block;
    if (due <= rendered) return;
    rendered = due;
    const paused = audio.suspend((due - 0.5) / audio.sampleRate);
    renderOn();
    await paused;
  }

  // Each stretch of sound that has 20 ms of silence round it, with its times on the page's clock.
  function bursts(samples) {
    const found = [];
    samples.forEach((sample, i) => {
      if (Math.abs(sample) < 1e-4) return;
      const ms = audioStart + i / samplesPerMs;
      if (ms - (found.at(-1)?.end ?? -Infinity) > 20) {
        found.push({ start: ms, peak: 0, hz: pitch(samples.subarray(i, i + 20 * samplesPerMs)) });
      }
      const burst = found.at(-1);
      burst.end = ms;
      burst.peak = Math.max(burst.peak, Math.abs(sample));
    });
    return found;
  }

  function pitch(samples) {
    const rises = samples.filter((sample, i) => samples[i - 1] < 0 && sample >= 0).length;
    return (rises * samplesPerMs * 1000) / samples.length;
  }

  // How much of a sound goes to each ear. These are the two positions in `score.pan`.
  const gains = (pan) => [Math.cos, Math.sin].map((wave) => wave(((pan + 1) * Math.PI) / 4));
  const [metronome, cricket] = [gains(0.5), gains(-0.35)];

  // Mixes the ears so that whatever comes from the `other` side cancels out.
  function isolate(buffer, wanted, other) {
    const [left, right] = [buffer.getChannelData(0), buffer.getChannelData(1)];
    const scale = wanted[0] * other[1] - wanted[1] * other[0];
    return left.map((sample, i) => (sample * other[1] - right[i] * other[0]) / scale);
  }

  window.ear = {
    block: 1024,
    frameMs: [16],

    // How long the audio stays suspended, and how long its clock then stands still though it runs.
    wakingMs: 0,
    stallMs: 0,

    settle,

    // A busy page runs a frame `lateMs` after the time that it's stamped with.
    async frame(ms, lateMs = 0) {
      now += ms;
      await renderToNow();
      for (const callback of frameCallbacks.splice(0)) callback(now - lateMs);
      await settle();
    },

    async wait(ms) {
      for (const end = now + ms; now < end; ) {
        await ear.frame(Math.min(ear.frameMs[frames++ % ear.frameMs.length], end - now));
      }
    },

    // The device sleeps: there are no frames, and the audio clock stops while the page's goes on.
    sleep(ms) {
      now += ms;
      audioStart += ms;
      return now;
    },

    // The audio clock stands still while the frames go on.
    async stall(ms) {
      for (const end = now + ms; now < end; ) {
        const step = Math.min(16, end - now);
        audioStart += step;
        await ear.frame(step);
      }
      return now;
    },

    // Leaves all that has been sent so far out of the rest of the recording.
    ignoreSent() {
      for (const panner of sent.splice(0)) panner.disconnect();
    },

    // When Tin's trial began, going by the picture.
    pictureZero() {
      const [tick] = document.querySelector(".countdown").getAttribute("stroke-dasharray").split(" ");
      return now - 8 * tick;
    },

    async press(label) {
      controls.press(label);
      await settle();
      return now;
    },

    async toggleQuickTrials() {
      await controls.untilDrawn(settle);
      document.querySelector(".quick").click();
      await settle();
    },

    async nudge(timing, strength) {
      await controls.untilDrawn(settle);
      await ear.wait(100);
      for (const [label, value] of Object.entries({ Timing: timing, Strength: strength })) {
        controls.slide(label, value);
        await settle();
      }
      frames = 0;
      return ear.press("Nudge");
    },

    // Ends the recording, and describes it up to now.
    async heard() {
      renderOn();
      const buffer = await rendering;
      const from = (wanted, other) =>
        bursts(isolate(buffer, wanted, other)).filter((burst) => burst.start < now);
      const peak = (side) => buffer.getChannelData(side).reduce((a, b) => Math.max(a, Math.abs(b)));
      return {
        metronome: from(metronome, cricket),
        cricket: from(cricket, metronome),
        peak: Math.max(peak(0), peak(1)),
        detail: document.querySelector("#detail").textContent,
      };
    },
  };
}
