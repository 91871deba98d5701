#!/usr/bin/env node
// Reads the built page with the browser's text made larger.
import assert from "node:assert/strict";
import { after, test } from "node:test";
import { openBrowser } from "./parts/chromium.mjs";
import { openGame, savedGame, wonIn } from "./parts/player.mjs";

const browser = await openBrowser(process.env.SITE);
after(() => browser.close());

const textSize = (standard) => ({ "Page.setFontSizes": { fontSizes: { standard } } });

for (const size of [20, 24]) {
  test(`the verdict and the tabs hold their words, with text of ${size} px`, async () => {
    const shelf = savedGame((breed) => (breed === "midnight" ? wonIn(12) : {}));
    const game = await openGame(browser, shelf, textSize(size));
    await game.nudge(7, 6);
    assert.equal(await game.text("#verdict"), "13% behind");
    assert.equal(await game.text("[role=tab]:last-child small"), "Best: 12 nudges");
    assert.equal(await game.call(() => getComputedStyle(document.documentElement).fontSize), `${size}px`);
    for (const width of [320, 390, 861, 900, 1280]) {
      await game.resize(width, 800);
      const tooFull = await game.call(() =>
        [...document.querySelectorAll("html, .result, [role=tab]")]
          .filter((box) => box.scrollWidth > box.clientWidth)
          .map((box) => box.textContent.slice(0, 40)),
      );
      assert.deepEqual({ width, tooFull }, { width, tooFull: [] });
    }
    await game.close();
  });
}
