// Plays the built page, with browser settings that a page test doesn't have.
import { readFileSync } from "node:fs";

const wordsSource = readFileSync(new URL("words.js", import.meta.url), "utf8");
const breeds = ["tin", "copper", "brass", "jade", "garnet", "midnight"];
const spot = { timing: 12, strength: 6 };

const misses = Array.from({ length: 240 }, (_, i) => ({
  timing: i % 20,
  strength: 1 + Math.floor(i / 20),
})).filter(({ timing, strength }) => timing !== spot.timing || strength !== spot.strength);

const missedTimes = (count) => ({ tried: misses.slice(0, count) });
export const wonIn = (count) => ({ tried: [...misses.slice(0, count - 1), spot] });

// Every cricket here has its spot at 60%, strength 6. `begun` replaces parts of a breed's hunt.
export function savedGame(begun = () => ({})) {
  const fresh = (breed) => ({ cricket: { breed, swing: 6, lever: 2 }, tried: [] });
  const hunts = breeds.map((breed) => ({ ...fresh(breed), ...begun(breed) }));
  return JSON.stringify({ chosen: "tin", hunts });
}

// Every frame has the same time, so a trial stays as it is until it's skipped.
const stopClock = `{
  const nextFrame = requestAnimationFrame;
  window.requestAnimationFrame = (draw) => nextFrame(() => draw(0));
}`;

// `shelf` is the saved text, or null for a first visit.
export async function openGame(browser, shelf, device) {
  const save = shelf === null ? "" : `localStorage.setItem("shelf", ${JSON.stringify(shelf)});`;
  const setUp = `localStorage.clear(); ${save}${stopClock}${wordsSource}`;
  const page = await browser.open(setUp, device);

  // Calls a function in the page, and then waits for what it changed to be drawn.
  async function call(steps, ...values) {
    const result = await page.evaluate(`(${steps})(...${JSON.stringify(values)})`);
    await page.evaluate(`new Promise((done) => requestAnimationFrame(() => setTimeout(done)))`);
    return result;
  }

  await call(async () => {
    while (!document.querySelector("#chart")) await new Promise(requestAnimationFrame);
  });

  const press = (label) =>
    call((label) => {
      const buttons = [...document.querySelectorAll("button")];
      buttons.find((button) => button.textContent.trim().startsWith(label)).click();
    }, label);

  const slide = (label, value) =>
    call((label, value) => {
      const slider = document.querySelector(`[aria-label=${label}]`);
      slider.value = value;
      slider.dispatchEvent(new Event("input", { bubbles: true }));
    }, label, value);

  async function aim(timing, strength) {
    await slide("Timing", timing);
    await slide("Strength", strength);
  }

  return {
    ...page,
    call,
    press,
    aim,
    text: (selector) => call((it) => document.querySelector(it).textContent.trim(), selector),

    async nudge(timing, strength) {
      await aim(timing, strength);
      await press("Nudge");
      await press("Skip to the result");
    },

    async resize(width, height, deviceScaleFactor = 1) {
      const metrics = { width, height, deviceScaleFactor, mobile: false };
      await page.ask("Emulation.setDeviceMetricsOverride", metrics);
      while ((await page.evaluate("innerWidth")) !== width);
    },
  };
}

// Between them, these show each part of the page with the longest words that it has. Each is a
// save to begin with, and then the steps to take.
export const screens = {
  "a first visit": [null, async () => {}],
  "a damaged save": ["damaged", (game) => game.press("Peek inside")],
  "a trial": [savedGame(), (game) => game.press("Nudge")],
  "a long hunt": [
    savedGame((breed) => (breed === "tin" ? missedTimes(239) : wonIn(12))),
    async (game) => {
      await game.press("Light the lantern");
      await game.press("Peek inside");
      await game.nudge(12, 7);
    },
  ],
  "a win": [
    savedGame((breed) => (breed === "brass" ? {} : wonIn(240))),
    (game) => game.press("Mute"),
  ],
};
