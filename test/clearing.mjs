#!/usr/bin/env node
// Clears the site's data as the browser does it, with the built page open.
import assert from "node:assert/strict";
import { after, test } from "node:test";
import { openBrowser } from "./parts/chromium.mjs";
import { openGame } from "./parts/player.mjs";

const browser = await openBrowser(process.env.SITE);
after(() => browser.close());

// This runs in the page.
function fillStorage() {
  for (let size = 2 ** 22, count = 0; size >= 1; ) {
    try {
      localStorage.setItem(`filler ${count++}`, "x".repeat(size));
    } catch {
      size /= 2;
    }
  }
}

async function clear(game) {
  const origin = await game.evaluate("location.origin");
  await game.ask("Storage.clearDataForOrigin", { origin, storageTypes: "all" });

  // The page is told a moment later.
  for (let frame = 0; frame < 300 && (await game.text("#count")) !== "0 nudges"; frame++);
}

for (const isFull of [false, true]) {
  test(`clearing begins a new game, ${isFull ? "with no" : "from a"} save`, async () => {
    const game = await openGame(browser, null);
    if (isFull) await game.call(fillStorage);
    await game.nudge(0, 1);
    await game.press("Peek inside");
    assert.equal(await game.text("#count"), "1 nudge and a peek");
    assert.equal(await game.evaluate(`localStorage.getItem("shelf") === null`), isFull);
    await clear(game);
    assert.equal(await game.text("#count"), "0 nudges");
    assert.equal(await game.text(".peek button"), "Peek inside");
    await game.close();
  });
}
