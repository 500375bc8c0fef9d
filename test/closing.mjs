#!/usr/bin/env node
// Closes the built page's dialogs by a double click, and looks at what's behind them.
import assert from "node:assert/strict";
import { test } from "node:test";
import { setTimeout as sleep } from "node:timers/promises";
import { pot, shown } from "./support/bowls.mjs";
import { until, visit } from "./support/chromium.mjs";
import { button, closeButton, helpButton, shelfButton } from "./support/controls.mjs";
import { device } from "./support/ear.mjs";
import { heap, oldWork, shelved } from "./support/saved.mjs";

test("a double click that closes How it works only closes it, and a later click paints", () =>
  visit(device(), async (page) => {
    const outermostSpot = { x: 117, y: 203 };
    await page.resize(1280, 800);
    for (const place of [() => page.middleOf(closeButton("help")), () => outermostSpot]) {
      await page.click(helpButton);
      await page.untilStill();
      const point = await place();
      await page.clickAt(point);
      await sleep(150);
      await page.clickAt(point, { clickCount: 2 });
      assert.equal(await page.text("dialog"), null);
      assert.deepEqual([(await shown(page, "Dusk")).rate, await pot(page)], [37.2, 86]);
      assert.ok(await page.run(() => !window.tapped), "a bowl has sounded");
    }

    await sleep(1000);
    await page.clickAt(outermostSpot);
    assert.deepEqual([(await shown(page, "Dusk")).rate, await pot(page)], [48.5, 85]);
  }));

const openLink = (page) => page.run(() => (location.hash = "tuning=AwUHDAQAACBAR2lmdA.end"));
const openShelf = (page) => page.clickByScript(shelfButton);

// `open` opens a dialog, in front of what `prepare` has opened. `close` is its button. One that's
// `light` closes at a click outside it too.
const dialogs = {
  "How it works": { open: (page) => page.clickByScript(helpButton), close: closeButton("help"), light: true },
  "Compose": { open: (page) => page.clickByScript(".compose"), close: closeButton("composer"), light: true },
  "the shelf": { open: openShelf, close: closeButton("cabinet"), light: true },
  "an offer": { open: openLink, close: closeButton("offer") },
  "an offer over the shelf": { prepare: openShelf, open: openLink, close: closeButton("offer") },
  "the shelf over an offer": {
    prepare: openLink,
    open: (page) => page.clickByScript(".offer .alert button"),
    close: closeButton("cabinet"),
    light: true,
  },
  "Remove's question": {
    prepare: openShelf,
    open: (page) => page.clickByScript(button("Remove Heap")),
    close: "dialog:not(.cabinet) button",
  },
};

const outOfTheWay = { x: 0, y: -2000 };
const click = (page, point, clickCount) => page.clickAt(point, { clickCount });

async function tap(page, point) {
  await page.send("Input.dispatchTouchEvent", { type: "touchStart", touchPoints: [point] });
  await page.send("Input.dispatchTouchEvent", { type: "touchEnd", touchPoints: [] });
}

// These run in the page. The places are one of each kind that moves gold or sounds a bowl.
function placesToClick() {
  const onThePage = ".primary, .tide button:not([aria-label*=still]), .tide .heap, .history button:enabled";
  const targets = document.querySelector("dialog")?.querySelectorAll(".primary, li button") ?? document.querySelectorAll(onThePage);
  return [...targets].map((target) => {
    const box = target.getBoundingClientRect();
    return { what: target.ariaLabel ?? (target.textContent || "a seam"), x: box.x + box.width / 2, y: box.y + box.height / 2 };
  });
}

function slideOver(selector, { x, y }) {
  const close = document.querySelector(selector);
  const box = close.getBoundingClientRect();
  const shift = `translate(${x - box.x - box.width / 2}px, ${y - box.y - box.height / 2}px)`;
  close.closest("dialog").style.transform = shift;
}

function state() {
  const open = [...document.querySelectorAll("dialog")].map((it) => it.ariaLabel);
  return { saved: { ...localStorage }, hasSounded: "tapped" in window, open };
}

// The work isn't kept, so an offer has its button for the shelf.
const saved = oldWork(heap("tide", 1)) + shelved("Heap", heap("dusk", 108));

for (const [name, { prepare, open, close, light }] of Object.entries(dialogs)) {
  test(`a double click or tap that closes ${name} presses nothing, whatever is behind it`, () =>
    visit(device() + saved, async (page) => {
      await page.resize(1280, 800);
      await page.send("Emulation.setEmulatedMedia", { features: [{ name: "prefers-reduced-motion", value: "reduce" }] });
      if (prepare) {
        await prepare(page);
        await until("it's open", () => page.text("dialog"));
        await page.untilStill();
      }

      const [before, places] = [await page.run(state), await page.run(placesToClick)];
      assert.ok(places.length > 0);
      const ways = [[click, "click"], [tap, "tap"], ...(light ? [[click, "click outside", outOfTheWay]] : [])];
      for (const [clickOrTap, how, placeOfClose] of ways) {
        // Or this would be taken for more of the last double click.
        await sleep(500);
        for (const { what, ...point } of places) {
          await open(page);
          await until("it's open", () => page.text(close));
          await page.untilStill();
          await page.run(slideOver, close, placeOfClose ?? point);
          for (const count of [1, 2]) await clickOrTap(page, point, count);
          assert.deepEqual(await page.run(state), before, `a double ${how} reached ${what}`);
        }
      }
    }));
}
