#!/usr/bin/env node
// Looks at the built page in a contrast theme: every check here is on the pixels that it draws.
import assert from "node:assert/strict";
import { after, test } from "node:test";
import { openBrowser } from "./parts/chromium.mjs";
import { openGame, savedGame, screens, source, wonIn } from "./parts/player.mjs";

const browser = await openBrowser(process.env.SITE);
after(() => browser.close());

// A `scheme` of null is no theme. The screen is fine enough for a thin line to have its own color.
async function openInTheme(shelf, scheme) {
  const features = [
    { name: "forced-colors", value: scheme ? "active" : "none" },
    { name: "prefers-color-scheme", value: scheme ?? "light" },
    { name: "prefers-reduced-motion", value: "reduce" },
  ];
  const game = await openGame(browser, shelf, { "Emulation.setEmulatedMedia": { features } });
  await game.resize(1280, 900, 3);
  await game.evaluate(source("pixels.js"));
  return game;
}

// Gives an expression that reads a picture of the first match, with a little of what's round it.
async function picture(game, selector) {
  const element = `document.querySelector("${selector}")`;
  const box = await game.evaluate(`${element}.getBoundingClientRect().toJSON()`);
  const [x, y] = [box.x, box.y].map((edge) => Math.max(Math.floor(edge) - 2, 0));
  const [width, height] = [box.width, box.height].map((length) => Math.ceil(length) + 4);
  const clip = { x, y, width, height, scale: 1 };
  const { data } = await game.ask("Page.captureScreenshot", { clip, optimizeForSpeed: true });
  return `await readPicture("${data}", ${x}, ${y})`;
}

const measure = (game, expression) => game.evaluate(`(async () => ${expression})()`);

async function faintWords(game, selector) {
  const all = `contrastOfWords(${await picture(game, "main")})`;
  const words = await measure(game, `${all}.filter((it) => it.element.closest("${selector}"))`);
  assert.ok(words.length > 0);
  const faint = words.filter((it) => !(it.contrast >= 4.5));
  return faint.map((it) => `${it.text}: ${it.contrast.toFixed(1)}`);
}

const setVisibility = (game, ...values) =>
  game.call((it, how) => (document.querySelector(it).style.visibility = how), ...values);

// The contrast that a line has along that share of its length. The rest may cross other lines.
async function contrastOfLine(game, selector, share = 0.9) {
  const shown = await picture(game, selector);
  await setVisibility(game, selector, "hidden");
  const hidden = await picture(game, selector);
  await setVisibility(game, selector, "");
  const line = `document.querySelector("${selector}")`;
  const contrasts = await measure(game, `contrastAlong(${line}, ${shown}, ${hidden})`);
  return contrasts[Math.round(contrasts.length * (1 - share))];
}

// The color of each such part of a drawing, a little way in from its left edge.
async function colorsOf(game, drawing, part) {
  const parts = `[...document.querySelectorAll("${drawing} ${part}")]`;
  const boxes = `${parts}.map((it) => it.getBoundingClientRect())`;
  const spot = "(colorAt) => (box) => colorAt(box.x + 0.15 * box.width, box.y + 0.5 * box.height)";
  return measure(game, `${boxes}.map((${spot})(${await picture(game, drawing)}))`);
}

function assertAtLeast(least, value, what) {
  assert.ok(value >= least, `${what} has a contrast of ${value.toFixed(1)}`);
}

for (const scheme of ["dark", "light"]) {
  test(`a miss can be read in a ${scheme} theme`, async () => {
    const game = await openInTheme(savedGame(), scheme);
    await game.nudge(7, 6);
    assert.deepEqual(await faintWords(game, "[aria-selected=true], #chart, #tape, #dial"), []);
    for (const line of [".trace", ".aim"]) assertAtLeast(3, await contrastOfLine(game, line), line);
    const dotted = await contrastOfLine(game, ".ghost", 0.1);
    assertAtLeast(dotted, await contrastOfLine(game, ".trace"), "the wave");
    await game.close();
  });

  for (const [name, [shelf, steps]] of Object.entries(screens)) {
    test(`every word of ${name} can be read in a ${scheme} theme`, async () => {
      const game = await openInTheme(shelf, scheme);
      await steps(game);
      assert.deepEqual(await faintWords(game, "body"), []);
      await game.close();
    });
  }

  test(`the aim's outline shows in a ${scheme} theme, at an edge or among any colors`, async () => {
    for (const shelf of [savedGame(), savedGame(() => wonIn(1))]) {
      const game = await openInTheme(shelf, scheme);
      for (const [timing, strength] of [[0, 1], [13, 9], [19, 12]]) {
        await game.aim(timing, strength);
        assertAtLeast(3, await contrastOfLine(game, ".aim", 1), `the aim at ${[timing, strength]}`);
      }
      await game.close();
    }
  });

  test(`the squares keep their colors in a ${scheme} theme, and the moon shows`, async () => {
    const charts = [];
    for (const theme of [null, scheme]) {
      const game = await openInTheme(savedGame(() => wonIn(1)), theme);
      charts.push(await colorsOf(game, "#chart", ".tile rect"));
      const moon = await colorsOf(game, "#dial", ".light");
      await setVisibility(game, "#dial .light", "hidden");
      const behind = await colorsOf(game, "#dial", ".light");
      assertAtLeast(3, await game.evaluate(`contrast(${moon}, ${behind})`), "the moon");
      await game.close();
    }
    assert.equal(charts[0].length, 240);
    assert.deepEqual(charts[1], charts[0]);
  });
}
