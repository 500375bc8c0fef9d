#!/usr/bin/env node
// Strikes the built page's bowls, and listens to what reaches the loudspeakers.
import { test } from "node:test";
import { assertOnePitch, assertSounding, bowls, hush, shown, untilAudible } from "./support/bowls.mjs";
import { visit } from "./support/chromium.mjs";
import { button } from "./support/controls.mjs";
import { device } from "./support/ear.mjs";

test("each bowl is heard alone, on both sides, pulsing at the rate that it shows", () =>
  visit(device(), async (page) => {
    for (const bowl of bowls) {
      await page.click(button(`Strike ${bowl}`));
      await untilAudible(page);
      await assertSounding(page, [bowl]);
      await hush(page);
    }
  }));

for (const [bowl, sampleRate] of [["Dusk", 22_050], ["Tide", 44_100], ["Frost", 96_000]]) {
  test(`a still point of ${bowl} has only the lower pitch, at ${sampleRate} samples a second`, () =>
    visit(device(sampleRate), async (page) => {
      await page.click(button(`Strike a still point of ${bowl}`));
      await untilAudible(page);
      await assertOnePitch(page, bowl, (await shown(page, bowl)).low);
    }));
}
