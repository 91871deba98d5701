// Plays the built page, with browser settings that a page test doesn't have.
import { readFileSync } from "node:fs";

const breeds = ["tin", "copper", "brass", "jade", "garnet", "midnight"];

// A timing is in steps of 5%, so this is at 60%.
const usualSpot = { timing: 12, strength: 6 };

// Every square but the spot, the softest first.
export const missesFor = (spot = usualSpot) =>
  Array.from({ length: 240 }, (_, i) => ({ timing: i % 20, strength: 1 + Math.floor(i / 20) }))
    .filter(({ timing, strength }) => timing !== spot.timing || strength !== spot.strength);

export const wonIn = (count) => ({ tried: [...missesFor().slice(0, count - 1), usualSpot] });

// `huntOf` may give a breed a `spot` of its own, and the nudges that have been `tried`.
export function savedGame(huntOf = () => ({}), chosen = "tin") {
  const hunts = breeds.map((breed) => {
    const { spot = usualSpot, tried = [] } = huntOf(breed);

    // A toy's lever is half a beat from its spot.
    return { cricket: { breed, swing: spot.strength, lever: (spot.timing + 10) % 20 }, tried };
  });
  return JSON.stringify({ chosen, hunts });
}

// The text of one of this folder's scripts that run in the page.
export const source = (name) => readFileSync(new URL(name, import.meta.url), "utf8");

// A script to run ahead of the page's own. `shelf` is the saved text, or null for a first visit.
export function setUpWith(shelf) {
  const save = shelf === null ? "" : `localStorage.setItem("shelf", ${JSON.stringify(shelf)});`;
  return `localStorage.clear(); ${save}${source("controls.js")}`;
}

// Every frame has the same time, so a trial stays as it is until it's skipped.
const stopClock = `{
  const nextFrame = requestAnimationFrame;
  window.requestAnimationFrame = (draw) => nextFrame(() => draw(0));
}`;

export async function openGame(browser, shelf, device) {
  const page = await browser.open(setUpWith(shelf) + stopClock + source("words.js"), device);

  // Calls a function in the page, and then waits for what it changed to be drawn.
  async function call(steps, ...values) {
    const result = await page.evaluate(`(${steps})(...${JSON.stringify(values)})`);
    await page.evaluate(`new Promise((done) => requestAnimationFrame(() => setTimeout(done)))`);
    return result;
  }

  await call(() => controls.untilDrawn(() => new Promise(requestAnimationFrame)));
  const press = (label) => call((it) => controls.press(it), label);

  async function aim(timing, strength) {
    await call((it) => controls.slide("Timing", it), timing);
    await call((it) => controls.slide("Strength", it), strength);
  }

  return {
    ...page,
    call,
    press,
    aim,
    text: (selector) => call((it) => document.querySelector(it).textContent.trim(), selector),

    async nudge(timing, strength) {
      await aim(timing, strength);
      await press("Nudge");
      await press("Skip to the result");
    },

    async resize(width, height, deviceScaleFactor = 1) {
      const metrics = { width, height, deviceScaleFactor, mobile: false };
      await page.ask("Emulation.setDeviceMetricsOverride", metrics);
      while ((await page.evaluate("innerWidth")) !== width);
    },
  };
}

// Between them, these show each part of the page with the longest words that it has. Each is a
// save to begin with, and then the steps to take.
export const screens = {
  "a first visit": [null, async () => {}],
  "a damaged save": ["damaged", (game) => game.press("Peek inside")],
  "a trial": [savedGame(), (game) => game.press("Nudge")],
  "a long hunt": [
    savedGame((breed) => (breed === "tin" ? { tried: missesFor() } : wonIn(12))),
    async (game) => {
      await game.press("Light the lantern");
      await game.press("Peek inside");
      await game.nudge(12, 7);
    },
  ],
  "a win": [
    savedGame((breed) => (breed === "brass" ? {} : wonIn(240))),
    (game) => game.press("Mute"),
  ],
};
