#!/usr/bin/env node
// Listens to the built page: every check here is on the samples that its Web Audio puts out.
import assert from "node:assert/strict";
import { after, test } from "node:test";
import { openBrowser } from "./parts/chromium.mjs";
import { missesFor, savedGame, setUpWith, source } from "./parts/player.mjs";

const browser = await openBrowser(process.env.SITE);
after(() => browser.close());

// `steps` runs in the page, and `device` has the settings of `ear` to begin with. `chosen` and
// `huntOf` are as for `savedGame`.
function listen(chosen, steps, device = {}, huntOf) {
  const ear = `${source("ear.js")}Object.assign(ear, ${JSON.stringify(device)});`;
  const result = `(${steps})().then(async (marks) => ({ ...marks, ...(await ear.heard()) }))`;
  return browser.run(setUpWith(savedGame(huntOf, chosen)) + ear, result);
}

const beats = (from, to, beatMs, gapMs = 0) =>
  Array.from({ length: to - from + 1 }, (_, i) => (from + i) * beatMs + gapMs);

// There's a sound within a millisecond of each of these times after `zero`, and no other.
function assertTimes(bursts, zero, expected) {
  const times = bursts.map((burst, i) => {
    const time = burst.start - zero;
    return Math.abs(time - expected[i]) <= 1 ? expected[i] : time;
  });
  assert.deepEqual(times, expected);
}

function assertBetween(low, value, high) {
  assert.ok(low <= value && value <= high, `${value} isn't from ${low} to ${high}`);
}

test("Tin's chirps trail the clicks by the gap that's stated, though frames stutter", async () => {
  const heard = await listen("tin", async () => {
    ear.frameMs = [16, 17, 48, 9, 200];
    const pressed = await ear.nudge(7, 6);
    await ear.wait(8400);
    return { pressed };
  });
  const zero = heard.metronome[0].start;
  assertBetween(0, zero - heard.pressed, 80);
  assertTimes(heard.metronome, zero, beats(0, 10, 800));
  assertTimes(heard.cricket, zero, [0, 800, 1080, ...beats(2, 10, 800, 104)]);
  assert.equal(heard.detail, "It recovered, and now chirps 104 ms after each click.");
  for (const burst of [...heard.metronome, ...heard.cricket]) assertBetween(0.1, burst.peak, 1);
  assertBetween(3000, heard.cricket[0].hz, 3150);

  // Three pulses of 70 ms, which start 32 ms apart.
  assertBetween(130, heard.cricket[0].end - zero, 136);
});

test("a trial's first beat is in time, though the frame after the nudge is slow", async () => {
  const heard = await listen("tin", async () => {
    await ear.nudge(7, 6);
    await ear.frame(200);
    await ear.wait(2000);
    return { pictureZero: ear.pictureZero() };
  });
  const zero = heard.metronome[0].start;
  assertBetween(0, zero - heard.pictureZero, 80);
  assertTimes(heard.metronome, zero, beats(0, 2, 800));
  assertTimes(heard.cricket, zero, [0, 800, 1080, 1704]);
});

test("Garnet keeps its own beat and pitch, and leads the clicks by the gap that's stated", async () => {
  const heard = await listen("garnet", async () => {
    await ear.nudge(17, 6);
    await ear.wait(6400);
  });
  const zero = heard.metronome[0].start;
  assertTimes(heard.metronome, zero, beats(0, 10, 620));
  assertTimes(heard.cricket.slice(-3), zero, beats(8, 10, 620, -143));
  assert.equal(heard.detail, "It recovered, and now chirps 143 ms before each click.");
  assertBetween(3700, heard.cricket[0].hz, 3850);
});

test("the spot brings silence", async () => {
  const heard = await listen("tin", async () => {
    await ear.nudge(12, 6);
    await ear.wait(12_000);
  });
  const zero = heard.metronome[0].start;
  assertTimes(heard.metronome, zero, beats(0, 7, 800));
  assertTimes(heard.cricket, zero, [0, 800, 1280]);
  assertBetween(1280, heard.cricket[2].end - zero, 1800);
});

test("a quick miss carries on past its verdict without a hiccup", async () => {
  const heard = await listen("tin", async () => {
    ear.frameMs = [16, 17, 48, 9, 200];
    await ear.toggleQuickTrials();
    await ear.nudge(7, 6);
    await ear.wait(3300);
    const verdict = document.querySelector("#verdict").textContent;
    await ear.wait(5100);
    return { verdict };
  });
  const zero = heard.metronome[0].start;
  assert.equal(heard.verdict, "13% behind");
  assertTimes(heard.metronome, zero, beats(0, 10, 800));
  assertTimes(heard.cricket, zero, [0, 800, 1080, ...beats(2, 10, 800, 104)]);
});

test("a quick win stops the click after four beats", async () => {
  const heard = await listen("tin", async () => {
    await ear.toggleQuickTrials();
    await ear.nudge(12, 6);
    await ear.wait(8000);
  });
  const zero = heard.metronome[0].start;
  assertTimes(heard.metronome, zero, beats(0, 3, 800));
  assertTimes(heard.cricket, zero, [0, 800, 1280]);
});

test("turning Quick trials on and off leaves the rhythm exact", async () => {
  const heard = await listen("tin", async () => {
    await ear.nudge(7, 6);
    for (let turn = 0; turn < 12; turn++) {
      await ear.wait(700);
      await ear.toggleQuickTrials();
    }
  });
  const zero = heard.metronome[0].start;
  assertTimes(heard.metronome, zero, beats(0, 10, 800));
  assertTimes(heard.cricket, zero, [0, 800, 1080, ...beats(2, 10, 800, 104)]);
});

test("Mute drops a beat that was already sent, and the sound comes back in time", async () => {
  const heard = await listen("tin", async () => {
    await ear.nudge(7, 6);
    await ear.wait(2300);
    await ear.press("Mute");
    await ear.wait(1300);
    await ear.press("Turn sound on");
    await ear.wait(1500);
  });
  const zero = heard.metronome[0].start;
  assertTimes(heard.metronome, zero, [0, 800, 1600, 4000, 4800]);
  assertTimes(heard.cricket, zero, [0, 800, 1080, 1704, 4104, 4904]);
});

test("another tab's Mute drops a beat that was already sent, with no frame to help", async () => {
  const heard = await listen("tin", async () => {
    await ear.nudge(7, 6);
    await ear.wait(2300);
    localStorage.setItem("muted", "yes");
    dispatchEvent(new StorageEvent("storage", { key: "muted", storageArea: localStorage }));
    await ear.settle();
    await ear.frame(1300);
  });
  const zero = heard.metronome[0].start;
  assertTimes(heard.metronome, zero, [0, 800, 1600]);
  assertTimes(heard.cricket, zero, [0, 800, 1080, 1704]);
});

test("a speaker that's slow to wake doesn't play the beats that it missed", async () => {
  const heard = await listen("tin", async () => {
    ear.wakingMs = 2000;
    const pressed = await ear.nudge(7, 6);
    await ear.wait(4400);
    return { pressed };
  });
  const zero = heard.metronome[0].start - 2400;
  assertBetween(0, zero - heard.pressed, 80);
  assertTimes(heard.metronome, zero, beats(3, 5, 800));
  assertTimes(heard.cricket, zero, beats(3, 5, 800, 104));
});

test("the sound carries on with the picture after the device has slept", async () => {
  const heard = await listen("tin", async () => {
    await ear.nudge(7, 6);
    await ear.wait(2000);
    const woke = ear.sleep(60_000);
    await ear.wait(2000);
    return { woke };
  });

  // The trial began after a frame of 16 ms, and skips 250 ms of the sleep, which leaves 166 ms.
  const zero = heard.metronome[3].start;
  assertBetween(0, zero - heard.woke - 166, 80);
  assertTimes(heard.metronome.slice(3), zero, beats(0, 2, 800));
  assertTimes(heard.cricket.slice(4), zero, beats(0, 2, 800, 104));
});

// However long the audio clock stands still, what's sent afterward is within half a second of the
// picture, beyond the usual latency of the device's buffer and 40 ms.
for (const block of [128, 8192]) {
  for (const stalledMs of [300, 480, 560, 720, 1100, 2000]) {
    test(`the sound keeps up after a stall with ${JSON.stringify({ block, stalledMs })}`, async () => {
      const steps = `async () => {
        await ear.nudge(7, 6);
        await ear.wait(2000);
        const pictureZero = ear.pictureZero();
        const resumed = await ear.stall(${stalledMs});
        ear.ignoreSent();
        await ear.wait(5000);
        return { pictureZero, resumed };
      }`;
      const heard = await listen("tin", steps, { block });
      const latest = 500 + block / 48 + 40;
      for (const [bursts, gapMs] of [[heard.metronome, 0], [heard.cricket, 104]]) {
        // A sound is sent 250 ms before its place in the picture.
        const places = beats(2, 12, 800, heard.pictureZero + gapMs).filter(
          (place) => place - 250 > heard.resumed && place + latest < heard.resumed + 5000,
        );
        const starts = bursts.map((burst) => burst.start).filter((start) => start > heard.resumed);
        assert.ok(places.length >= 4 && starts.length >= places.length, `heard only ${starts}`);
        places.forEach((place, i) => assertBetween(0, starts[i] - place, latest));
      }
    });
  }
}

test("the hardest nudge, right on a click and a chirp, doesn't clip", async () => {
  const heard = await listen("jade", async () => {
    await ear.nudge(0, 12);
    await ear.wait(2400);
  });
  assertBetween(0.3, heard.peak, 0.99);
});

test("Tin trails the click by the stated gap on a device with a large audio buffer", async () => {
  const heard = await listen("tin", async () => {
    ear.block = 8192;
    await ear.nudge(7, 6);
    await ear.wait(8600);
  });
  const zero = heard.metronome[0].start;
  assertTimes(heard.metronome, zero, beats(0, 10, 800));
  assertTimes(heard.cricket, zero, [0, 800, 1080, ...beats(2, 10, 800, 104)]);
});

// However a device's clocks run, the player hears the trial's own rhythm.
for (const block of [128, 2048, 4096, 8192]) {
  for (const frameMs of [[8], [16, 17, 48, 9, 200]]) {
    for (const stallMs of [0, 150]) {
      const device = { block, frameMs, stallMs };
      test(`the rhythm is exact with ${JSON.stringify(device)}`, async () => {
        const steps = async () => {
          await ear.nudge(7, 6);
          await ear.wait(4600);
        };
        const heard = await listen("tin", steps, device);
        const zero = heard.metronome[0].start;
        assertTimes(heard.metronome, zero, beats(0, 5, 800));
        assertTimes(heard.cricket, zero, [0, 800, 1080, ...beats(2, 5, 800, 104)]);
      });
    }
  }
}

// Whatever starts the playing afresh, and however that first frame goes, it opens with a whole
// beat, which is heard just after that frame is drawn.
const starts = [
  { label: "Nudge", beatMs: 800, chirps: [0, 800, 1080] },
  { label: "Skip to the result", beatMs: 800, chirps: [104, 904] },
  { label: "Jade", beatMs: 780, chirps: [0, 780] },
];

for (const { label, beatMs, chirps } of starts) {
  for (const firstFrame of [[16, 0], [200, 0], [70, 60], [200, 150]]) {
    test(`"${label}" starts on the beat, with a first frame of ${firstFrame}`, async () => {
      const steps = `async () => {
        await ear.nudge(7, 6);
        await ear.wait(400);
        const pressed = await ear.press("${label}");
        await ear.frame(${firstFrame});
        await ear.wait(1300);
        return { drawn: pressed + ${firstFrame[0]} };
      }`;
      const heard = await listen("tin", steps);
      const zero = heard.metronome[1].start;
      assertBetween(15, zero - heard.drawn, 80);
      assertTimes(heard.metronome.slice(1), zero, [0, beatMs]);
      assertTimes(heard.cricket.slice(1), zero, chirps);
    });
  }
}

// A new trial sheds any lag that the last one built up. Its first sound also has 40 ms to spare
// beyond the device's buffer, or a chirp that's slow to set up would come apart from its click.
for (const device of [{ block: 1024 }, { block: 1024, stallMs: 150 }, { block: 8192 }]) {
  for (const lateMs of [0, 35]) {
    test(`a second trial is in time with ${JSON.stringify({ ...device, lateMs })}`, async () => {
      const steps = `async () => {
        await ear.nudge(7, 6);
        await ear.wait(450);
        const pressed = await ear.press("Nudge");
        await ear.frame(50, ${lateMs});
        await ear.wait(500);
        return { drawn: pressed + 50 };
      }`;
      const heard = await listen("tin", steps, device);
      assertBetween(40, heard.metronome[1].start - heard.drawn, 41 + device.block / 48);
    });
  }
}

// This alone goes by real time. The fastest of several lightings is the one least upset by a busy
// machine, and the page's clock is charged three times that, as on a slower device.
for (const [breed, label, beatMs] of [["midnight", "Midnight", 700], ["tin", "Tin", 800]]) {
  test(`lighting ${label}'s lantern after 239 misses doesn't upset the rhythm`, async () => {
    const steps = `async () => {
      await controls.untilDrawn(ear.settle);
      await ear.press("${label}");
      await ear.press("Turn sound on");
      await ear.wait(1000);
      let fastest = Infinity;
      for (let round = 0; round < 5; round++) {
        if (round > 0) await ear.press("Put it out");
        const before = Date.now();
        await ear.press("Light the lantern");
        fastest = Math.min(fastest, Date.now() - before);
      }
      await ear.frame(3 * fastest);
      await ear.wait(${4.5 * beatMs - 1000} - 3 * fastest);
      return { places: document.querySelector("#places").textContent };
    }`;

    // Soft nudges rule out the least, so trying them first gives the lantern the most to weigh.
    const spot = { timing: 8, strength: 7 };
    const hunt = { spot, tried: missesFor(spot) };
    const heard = await listen("jade", steps, {}, (it) => (it === breed ? hunt : {}));
    const zero = heard.metronome[0].start;
    assertTimes(heard.metronome, zero, beats(0, 4, beatMs));
    assertTimes(heard.cricket, zero, beats(0, 4, beatMs));
    assert.equal(heard.places, "1 place left");
  });
}
