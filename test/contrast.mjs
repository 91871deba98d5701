#!/usr/bin/env node
// Looks at the built page in a contrast theme: every check here is on the pixels that it draws.
import assert from "node:assert/strict";
import { readFileSync } from "node:fs";
import { after, test } from "node:test";
import { openBrowser } from "./parts/chromium.mjs";
import { openGame, savedGame } from "./parts/player.mjs";

const pixelsSource = readFileSync(new URL("parts/pixels.js", import.meta.url), "utf8");
const browser = await openBrowser(process.env.SITE);
after(() => browser.close());

// A `scheme` of null is no theme. The screen is fine enough for a thin line to have its own color.
async function openInTheme(shelf, scheme) {
  const features = [
    { name: "forced-colors", value: scheme ? "active" : "none" },
    { name: "prefers-color-scheme", value: scheme ?? "light" },
    { name: "prefers-reduced-motion", value: "reduce" },
  ];
  const game = await openGame(browser, shelf, { "Emulation.setEmulatedMedia": { features } });
  await game.resize(1280, 900, 3);
  await game.evaluate(pixelsSource);
  return game;
}

// Gives an expression for a picture of the window, which `readPicture` has read.
async function picture(game) {
  const { data } = await game.ask("Page.captureScreenshot", { optimizeForSpeed: true });
  return `await readPicture("${data}")`;
}

const measure = (game, expression) => game.evaluate(`(async () => ${expression})()`);

async function faintWords(game, selector) {
  const words = await measure(
    game,
    `contrastOfWords(${await picture(game)}).filter((it) => it.element.closest("${selector}"))`,
  );
  assert.ok(words.length > 0);
  return words.filter((it) => !(it.contrast >= 4.5)).map((it) => `${it.text}: ${it.contrast.toFixed(1)}`);
}

// The contrast that a line has along nine tenths of its length. The rest may cross other lines.
async function contrastOfLine(game, selector) {
  const show = (how) => game.call((it, how) => (document.querySelector(it).style.visibility = how), selector, how);
  const shown = await picture(game);
  await show("hidden");
  const hidden = await picture(game);
  await show("");
  const line = `document.querySelector("${selector}")`;
  return measure(game, `contrastAlong(${line}, ${shown}, ${hidden})[20]`);
}

function assertAtLeast(least, value, what) {
  assert.ok(value >= least, `${what} has a contrast of ${value.toFixed(1)}`);
}

for (const scheme of ["dark", "light"]) {
  test(`a miss can be read in a ${scheme} theme`, async () => {
    const game = await openInTheme(savedGame(), scheme);
    await game.nudge(7, 6);
    assert.deepEqual(await faintWords(game, "[aria-selected=true], #chart, #tape, #dial"), []);
    for (const line of [".trace", ".aim"]) assertAtLeast(3, await contrastOfLine(game, line), line);
    await game.close();
  });
}
