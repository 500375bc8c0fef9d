#!/usr/bin/env node
// Closes the built page's dialogs by a double click, and looks at what's behind them.
import assert from "node:assert/strict";
import { test } from "node:test";
import { setTimeout as sleep } from "node:timers/promises";
import { pot, shown } from "./support/bowls.mjs";
import { visit } from "./support/chromium.mjs";
import { device } from "./support/ear.mjs";

const help = "header .row button.ghost";

test("a double click that closes How it works only closes it, and a later click paints", () =>
  visit(device(), async (page) => {
    const outermostSpot = { x: 117, y: 203 };
    await page.resize(1280, 800);
    for (const place of [() => page.middleOf(".help header button"), () => outermostSpot]) {
      await page.click(help);
      await page.untilStill();
      const point = await place();
      await page.clickAt(point);
      await sleep(150);
      await page.clickAt(point, { clickCount: 2 });
      assert.equal(await page.text("dialog"), null);
      assert.deepEqual([(await shown(page, "Dusk")).rate, await pot(page)], [37.2, 86]);
      assert.ok(await page.run(() => !window.tapped), "a bowl has sounded");
    }

    await sleep(1000);
    await page.clickAt(outermostSpot);
    assert.deepEqual([(await shown(page, "Dusk")).rate, await pot(page)], [48.5, 85]);
  }));
