#!/usr/bin/env node
// Tries the buttons and keys that Stet's page tests have no step for, on the built page's bowls.
import assert from "node:assert/strict";
import { test } from "node:test";
import { pot } from "./support/bowls.mjs";
import { until, visit } from "./support/chromium.mjs";
import { part } from "./support/controls.mjs";

const heap = part("Dusk", ".heap");

test("leaving by the mouse's Back button, over a seam, leaves the gold as it was", () =>
  visit("", async (page) => {
    await page.click(heap, { button: "back" });

    // Chromium can drop a load that's asked for while it's still going back. Between the two pages
    // there's none to ask.
    const isBack = () => location.href === "about:blank" && document.readyState === "complete";
    await until("the page before has loaded", () => page.run(isBack).catch(() => false));
    await page.load();
    assert.equal(await pot(page), 86);
  }));

// What each click adds to the pot, with the brush in hand. A Mac's right click is Ctrl and a click.
const clicks = [
  [{ button: "middle" }, 0],
  [{ button: "back" }, 0],
  [{ button: "forward" }, 0],
  [{ button: "left" }, -1],
  [{ button: "left", holding: "shift" }, -1],
  [{ button: "left", holding: "ctrl" }, 1],
  [{ button: "right" }, 1],
];

for (const [click, change] of clicks) {
  test(`${JSON.stringify(click)} changes the pot by ${change}, and strikes only if it's for the page`, () =>
    visit("", async (page) => {
      await page.send("Page.resetNavigationHistory");
      await page.click(part("Tide", ".still-point"), click);
      await page.click(heap, click);
      assert.equal(await pot(page), 86 + change);
      assert.equal((await page.text(part("Tide", ".caption"))) !== "", change !== 0);
    }));
}
