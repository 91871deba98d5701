#!/usr/bin/env node
// Reads the built page with the browser's text made larger.
import assert from "node:assert/strict";
import { after, test } from "node:test";
import { openBrowser } from "./parts/chromium.mjs";
import { openGame, savedGame, screens, wonIn } from "./parts/player.mjs";

const browser = await openBrowser(process.env.SITE);
after(() => browser.close());

const textSize = (standard) => ({ "Page.setFontSizes": { fontSizes: { standard } } });

for (const size of [20, 24]) {
  test(`the verdict and the tabs hold their words, with text of ${size} px`, async () => {
    const shelf = savedGame((breed) => (breed === "midnight" ? wonIn(12) : {}));
    const game = await openGame(browser, shelf, textSize(size));
    await game.nudge(7, 6);
    assert.equal(await game.text("#verdict"), "13% behind");
    assert.equal(await game.text("[role=tab]:last-child small"), "Best: 12 nudges");
    const rootSize = await game.call(() => getComputedStyle(document.documentElement).fontSize);
    assert.equal(rootSize, `${size}px`);
    for (const width of [320, 390, 861, 900, 1280]) {
      await game.resize(width, 800);
      const tooFull = await game.call(() =>
        [...document.querySelectorAll("html, .result, [role=tab]")]
          .filter((box) => box.scrollWidth > box.clientWidth)
          .map((box) => box.textContent.slice(0, 40)),
      );
      assert.deepEqual({ width, tooFull }, { width, tooFull: [] });
    }
    await game.close();
  });
}

for (const [size, widest] of [[12, 860], [16, 860], [20, 1075], [24, 1290]]) {
  test(`the result is under the chart up to ${widest} px, with text of ${size} px`, async () => {
    const game = await openGame(browser, savedGame(), textSize(size));
    for (const [width, expected] of [[widest, "under"], [widest + 1, "beside"]]) {
      await game.resize(width, 800);
      const place = await game.call(() => {
        const box = (selector) => document.querySelector(selector).getBoundingClientRect();
        if (box(".result").right <= box("#chart").left) return "beside";
        return box(".result").top >= box("#chart").bottom ? "under" : "elsewhere";
      });
      assert.deepEqual({ width, place }, { width, place: expected });
    }
    await game.close();
  });
}

// This runs in the page.
function misplacedWords() {
  const faults = [];
  const root = document.documentElement;
  if (root.scrollWidth > root.clientWidth) faults.push("the page scrolls sideways");

  const overlap = (a, b) =>
    Math.min(a.right, b.right) - Math.max(a.left, b.left) > 0.5 &&
    Math.min(a.bottom, b.bottom) - Math.max(a.top, b.top) > 0.5;
  const holds = (frame, box) =>
    Math.max(frame.left - box.left, box.right - frame.right) <= 0.5 &&
    Math.max(frame.top - box.top, box.bottom - frame.bottom) <= 0.5;

  const words = drawnWords();
  const solids = [...document.querySelectorAll("button, input, .token, #chart, #dial, #tape")];
  const rooms = solids.map((solid) => [solid, solid.getBoundingClientRect()]);
  words.forEach(({ text, element, boxes }, i) => {
    const [box] = boxes;
    if (boxes.length > 1) faults.push(`"${text}" is split between lines`);
    for (let frame = element; frame !== document.body; frame = frame.parentElement) {
      if (!frame.matches("button, .panel, .alert, svg, main")) continue;
      if (!holds(frame.getBoundingClientRect(), box)) {
        faults.push(`"${text}" leaves its ${frame.localName}`);
      }
    }
    for (const other of words.slice(0, i)) {
      if (overlap(box, other.boxes[0])) faults.push(`"${text}" runs into "${other.text}"`);
    }
    for (const [solid, room] of rooms) {
      if (solid.contains(element)) continue;
      if (overlap(box, room)) faults.push(`"${text}" runs into a ${solid.localName}`);
    }
  });
  return faults;
}

// The layouts in site/style.css change at these widths, in em, so each is tried from both sides.
const breaks = [20, 35, 53.75, 67.5];

for (const size of [16, 20, 24]) {
  for (const [name, [shelf, steps]] of Object.entries(screens)) {
    test(`every word of ${name} is whole and in its place, with text of ${size} px`, async () => {
      const edges = breaks.flatMap((letters) => [letters * size, letters * size + 1]);
      const widths = [320, 340, 390, 561, 700, 861, 900, 1280, 1920, ...edges];
      const faults = [];

      // A touch screen gets larger words, and a short window gets a narrower page.
      for (const [enabled, height] of [[true, 900], [false, 500]]) {
        const touch = { "Emulation.setTouchEmulationEnabled": { enabled } };
        const game = await openGame(browser, shelf, { ...textSize(size), ...touch });
        await steps(game);
        for (const width of widths) {
          await game.resize(width, height);
          const found = await game.evaluate(`(${misplacedWords})()`);
          faults.push(...found.map((fault) => `${width} by ${height}: ${fault}`));
        }
        await game.close();
      }
      assert.deepEqual(faults, []);
    });
  }
}
