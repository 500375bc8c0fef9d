#!/usr/bin/env node
// Changes the gold of the built page's singing bowls over and over, and compares glow with sound.
import assert from "node:assert/strict";
import { test } from "node:test";
import { assertInStep, bowls, shown, untilAudible } from "./support/bowls.mjs";
import { visit } from "./support/chromium.mjs";
import { button, closeButton, shelfButton, startOverButton, suggestion, undoButton } from "./support/controls.mjs";
import { delayOf, device, record } from "./support/ear.mjs";
import { heap, shelved } from "./support/saved.mjs";

// Only a strike sounds Dusk's highest overtone, though a click would be heard there too.
const clang = 220 * 8.27;

test("a singing bowl stays in step, with no click or strike, when a heap is brought back and undone", () =>
  visit(device() + delayOf(0) + shelved("Heap", heap("dusk", 108)), async (page) => {
    await page.resize(1280, 800);
    await page.click(button("Rub Dusk"));
    await untilAudible(page);
    for (let round = 0; round < 10; round++) {
      await page.click(shelfButton);
      await page.untilStill();
      await page.click(button("Bring back Heap"));
      assert.equal((await shown(page, "Dusk")).rate, 1296);
      await page.click(closeButton("cabinet"));
      const { left } = await record(page, 0.3, () => page.click(undoButton));
      assert.ok(left.loudness(clang) < 1e-5, `Undo was heard, as loud as ${left.loudness(clang)}`);
      assert.equal((await shown(page, "Dusk")).rate, 37.2);
      await assertInStep(page, "Dusk");
    }
  }));

test("three singing bowls stay in step through twenty turns of Start over and Undo", () =>
  visit(device() + delayOf(0), async (page) => {
    await page.resize(1280, 800);
    await page.click(button("Rain, 4 : 5 : 6"));
    for (const bowl of bowls) {
      while (await page.text(suggestion(bowl))) await page.click(suggestion(bowl));
    }

    await untilAudible(page);
    for (let turn = 0; turn < 20; turn++) {
      for (const control of [startOverButton, undoButton]) await page.click(control);
    }

    for (const [i, bowl] of bowls.entries()) {
      assert.equal((await shown(page, bowl)).rate, [80, 100, 119.9][i]);
      await assertInStep(page, bowl);
    }
  }));
