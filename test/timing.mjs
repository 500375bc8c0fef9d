#!/usr/bin/env node
// Compares the instant of each pulse that the built page sends to the loudspeakers with its glow.
import assert from "node:assert/strict";
import { test } from "node:test";
import { setTimeout as sleep } from "node:timers/promises";
import { assertInStep, assertNear, hush, shown, untilAudible } from "./support/bowls.mjs";
import { visit } from "./support/chromium.mjs";
import { button, part } from "./support/controls.mjs";
import { delayOf, device, record } from "./support/ear.mjs";
import { dimmest, watch } from "./support/eye.mjs";
import { heap, oldWork } from "./support/saved.mjs";

// Strikes Dusk from silence, once the synthesizer has loaded, and listens and watches.
async function strike(page) {
  await page.click(button("Strike a still point of Dusk"));
  await untilAudible(page);
  await hush(page);
  await watch(page, part("Dusk", ".glow"));
  const { left } = await record(page, 4, () => page.click(button("Strike Dusk")));
  assert.ok(left.firstSound() > left.start, "the recording missed the start of the strike");
  return { began: left.firstSound(), quietest: left.dips(220), glows: await dimmest(page) };
}

test("a bowl at 60 a minute is quietest and dimmest 0.5 and 1.5 seconds after it's struck", () =>
  visit(device() + oldWork(heap("dusk", 5)), async (page) => {
    assert.equal((await shown(page, "Dusk")).rate, 60);
    const { began, quietest, glows } = await strike(page);
    for (const [i, seconds] of [0.5, 1.5].entries()) {
      assertNear(quietest[i] - began, seconds, 0.02, "the time to a dip");
      assertNear(quietest[i], glows[i], 0.1, "the instant of a dip");
    }
  }));

function assertSeenWhenHeard({ quietest, glows }, delay) {
  assert.ok(quietest.length >= 3, "too few pulses were heard");
  for (const i of [0, 1, 2]) assertNear(quietest[i] + delay, glows[i], 0.1, `a dip that's delayed by ${delay}`);
}

test("the glow waits for loudspeakers that are a quarter of a second late", () =>
  visit(device() + delayOf(0.25) + oldWork(heap("dusk", 10)), async (page) => {
    assert.equal((await shown(page, "Dusk")).rate, 120);
    assertSeenWhenHeard(await strike(page), 0.25);
  }));

// Dusk is singing at 48 a minute, so no delay here is as long as half a pulse.
const twoPulses = { pulses: 2, settleSeconds: 1 };

async function sing(page) {
  await page.click(button("Rub Dusk"));
  await untilAudible(page);
}

test("a singing bowl's glow follows the delay as it grows, shrinks and stops being reported", () =>
  visit(device() + delayOf(0) + oldWork(heap("dusk", 4)), async (page) => {
    await sing(page);
    for (const delay of [0.55, null, 0.3]) {
      await page.run((it) => (window.delay = it), delay);
      await assertInStep(page, "Dusk", { ...twoPulses, delay: delay ?? 0 });
    }

    await page.run(() => delete AudioContext.prototype.outputLatency && delete AudioContext.prototype.baseLatency);
    await assertInStep(page, "Dusk", twoPulses);
  }));

test("a singing bowl's glow stays with a sound that has stalled, or been taken away for a while", () =>
  visit(device() + delayOf(0) + oldWork(heap("dusk", 4)), async (page) => {
    await sing(page);
    await page.stallSound(500);
    await assertInStep(page, "Dusk", twoPulses);
    await page.run(() => tapped.suspend());
    await sleep(1800);
    await page.pressKey("b");
    await assertInStep(page, "Dusk", twoPulses);
  }));
