#!/usr/bin/env node
// Plays the built page at random while its sound is kept waiting, and compares glow with sound.
import { test } from "node:test";
import { setTimeout as sleep } from "node:timers/promises";
import { assertInStep, untilAudible } from "./support/bowls.mjs";
import { visit } from "./support/chromium.mjs";
import { button, hushButton, shelfButton, startOverButton, suggestion, undoButton } from "./support/controls.mjs";
import { delayOf, device } from "./support/ear.mjs";
import { heap, shelved } from "./support/saved.mjs";

// Each call gives a whole number below its argument, and a seed repeats them.
function dice(seed) {
  return (sides) => (seed = (seed * 48271) % 2147483647) % sides;
}

// This runs in the page. The sound's answers wait for most of a second, as they would behind a very
// slow frame, and the page sends nothing more until it has one.
function answerLate() {
  const { set } = Object.getOwnPropertyDescriptor(MessagePort.prototype, "onmessage");
  Object.defineProperty(MessagePort.prototype, "onmessage", {
    set(hear) {
      set.call(this, hear && ((event) => setTimeout(() => hear(event), window.isBusy ? 700 : 0)));
    },
  });
}

const heaps = { Bare: 0, Slow: 4, Quick: 9, Heap: 108 };
const shelf = Object.entries(heaps).map(([name, count]) => shelved(name, heap("dusk", count), count));

// The shelf stays open, so these are clicked by script. Dusk has no suggestion while it's in time.
const changes = [
  ...Object.keys(heaps).flatMap((name) => [button(`Bring back ${name}`), `[aria-label^="Bring back ${name}'s Dusk"]`]),
  undoButton,
  startOverButton,
  suggestion("Dusk"),
  button("Scrape Dusk bare"),
];
const touches = [button("Strike Dusk"), button("Strike a still point of Dusk"), button("Rub Dusk"), hushButton];

const hindrances = {
  "the page is busy": async (page, play) => {
    await page.run(() => (window.isBusy = true));
    await play();
    await page.run(() => (window.isBusy = false));
  },
  "the sound stalls": (page, play) => Promise.all([page.stallSound(600), play()]),
};

for (const [what, hinder] of Object.entries(hindrances)) {
  test(`whatever is pressed while ${what}, a bowl is then in step`, () =>
    visit(`${device()} ${delayOf(0)} ${shelf.join("")} (${answerLate})();`, async (page) => {
      const below = dice(26);
      await page.click(button("Rub Dusk"));
      await untilAudible(page);
      await page.click(shelfButton);
      for (let round = 0; round < 4; round++) {
        await hinder(page, async () => {
          for (let step = 0; step < 8; step++) {
            const choices = below(4) === 0 ? touches : changes;
            await page.clickByScript(choices[below(choices.length)], { optional: true });
            await sleep(below(80));
          }

          // It ends up singing, slowly enough to be watched.
          await page.clickByScript(`${button("Rub Dusk")}[aria-pressed=false]`, { optional: true });
          await page.clickByScript(button("Bring back Slow"));
        });
        await assertInStep(page, "Dusk", { settleSeconds: 1 });
      }
    }));
}

test("a bowl stays in step if the sound stalls while another's touch is waiting to be sent", () =>
  visit(`${device()} ${delayOf(0)} (${answerLate})();`, async (page) => {
    await page.click(button("Rub Dusk"));
    await untilAudible(page);
    await page.run(() => (window.isBusy = true));
    for (const key of ["s", "d"]) await page.pressKey(key);
    await sleep(100);
    await page.stallSound(300);
    await page.run(() => (window.isBusy = false));
    await assertInStep(page, "Dusk", { settleSeconds: 1 });
  }));
