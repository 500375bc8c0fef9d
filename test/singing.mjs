#!/usr/bin/env node
// Changes the gold while the built page's bowls sing, and listens to what reaches the loudspeakers.
import assert from "node:assert/strict";
import { test } from "node:test";
import { assertOnePitch, assertSounding, bowls, shown, untilAudible } from "./support/bowls.mjs";
import { until, visit } from "./support/chromium.mjs";
import { button, closeButton, part, shelfButton, suggestion, undoButton } from "./support/controls.mjs";
import { device } from "./support/ear.mjs";

async function clickUntilRateChanges(page, bowl, selector) {
  const { rate } = await shown(page, bowl);
  await page.click(selector);
  await until(`${bowl}'s rate changes`, async () => (await shown(page, bowl)).rate !== rate);
}

test("bowls that are painted into rhythm are heard in it, and again on the next visit", () =>
  visit(device(), async (page) => {
    await page.pressKey("p");
    for (const bowl of bowls) {
      while (await page.text(suggestion(bowl))) await clickUntilRateChanges(page, bowl, suggestion(bowl));
    }

    assert.match(await page.text(".lead"), /fallen into rhythm: Lilt, 2 : 3 : 4/);
    await untilAudible(page);
    await assertSounding(page, bowls);

    await page.load();
    await page.pressKey("p");
    await untilAudible(page);
    await assertSounding(page, bowls);
  }));

test("a singing bowl's pulse follows a dab, stops when it's scraped bare, and returns with Undo", () =>
  visit(device(), async (page) => {
    await page.click(button("Rub Dusk"));
    await untilAudible(page);
    await clickUntilRateChanges(page, "Dusk", suggestion("Dusk"));
    await assertSounding(page, ["Dusk"]);
    await clickUntilRateChanges(page, "Dusk", button("Scrape Dusk bare"));
    await assertOnePitch(page, "Dusk", 220);
    await clickUntilRateChanges(page, "Dusk", undoButton);
    await assertSounding(page, ["Dusk"]);
  }));

for (const brought of ["Mended", "Mended's Dusk"]) {
  test(`a singing bowl goes on at its new rate when ${brought} is brought back`, () =>
    visit(device(), async (page) => {
      await page.click(shelfButton);
      await page.click(".cabinet input");
      await page.send("Input.insertText", { text: "Mended" });
      await page.click(".cabinet form button");
      await page.click(closeButton("cabinet"));
      await page.click(button("Rub Dusk"));
      await untilAudible(page);
      await clickUntilRateChanges(page, "Dusk", suggestion("Dusk"));
      await page.click(shelfButton);
      await clickUntilRateChanges(page, "Dusk", button(`Bring back ${brought}`));
      assert.equal((await shown(page, "Dusk")).rate, 37.2);
      await assertSounding(page, ["Dusk"]);
    }));
}

for (const [lack, prepare] of [
  ["Web Audio", "delete window.AudioContext;"],
  ["an audio thread", "AudioWorklet.prototype.addModule = () => Promise.reject(new DOMException());"],
]) {
  test(`a browser without ${lack} says that it's silent, and the bowls still pulse`, () =>
    visit(prepare, async (page) => {
      await page.click(button("Rub Tide"));
      await until("the page warns", async () => /won't make sound/.test(await page.text("main .alert")));
      assert.equal(await page.text(part("Tide", ".caption")), "Singing");
    }));
}
