#!/usr/bin/env node
// Compares the instant of each pulse that the built page sends to the loudspeakers with its glow.
import assert from "node:assert/strict";
import { test } from "node:test";
import { setTimeout as sleep } from "node:timers/promises";
import { assertNear, button, hush, part, shown, untilAudible } from "./support/bowls.mjs";
import { visit } from "./support/chromium.mjs";
import { delayOf, device, record } from "./support/ear.mjs";
import { dimmest, watch } from "./support/eye.mjs";

// The script that saves that many dabs on Dusk's outermost spot, and no other gold.
function heapOnDusk(count) {
  const dabs = Array(count).fill({ bowl: "dusk", spot: { bearing: 305, reach: 86 } });
  return `localStorage.work = '${JSON.stringify({ gold: { pot: 108 - count, dabs } })}';`;
}

// Strikes Dusk from silence, once the synthesizer has loaded, and listens and watches.
async function strike(page) {
  await page.click(button("Strike a still point of Dusk"));
  await untilAudible(page);
  await hush(page);
  await watch(page, part("Dusk", ".glow"));
  const { left } = await record(page, 4, () => page.click(button("Strike Dusk")));
  assert.ok(left.firstSound() > left.start, "the recording missed the start of the strike");
  return { began: left.firstSound(), quietest: left.dips(220), glows: await dimmest(page) };
}

test("a bowl at 60 a minute is quietest and dimmest 0.5 and 1.5 seconds after it's struck", () =>
  visit(device() + heapOnDusk(5), async (page) => {
    assert.equal((await shown(page, "Dusk")).rate, 60);
    const { began, quietest, glows } = await strike(page);
    for (const [i, seconds] of [0.5, 1.5].entries()) {
      assertNear(quietest[i] - began, seconds, 0.02, "the time to a dip");
      assertNear(quietest[i], glows[i], 0.1, "the instant of a dip");
    }
  }));

function assertSeenWhenHeard({ quietest, glows }, delay) {
  assert.ok(quietest.length >= 3, "too few pulses were heard");
  for (const i of [0, 1, 2]) assertNear(quietest[i] + delay, glows[i], 0.1, `a dip that's delayed by ${delay}`);
}

test("the glow waits for loudspeakers that are a quarter of a second late", () =>
  visit(device() + delayOf(0.25) + heapOnDusk(10), async (page) => {
    assert.equal((await shown(page, "Dusk")).rate, 120);
    assertSeenWhenHeard(await strike(page), 0.25);
  }));

// Dusk is singing at 48 a minute, so no delay here is as long as half a pulse.
async function assertStillInStep(page, delay) {
  await record(page, 1);
  await watch(page, part("Dusk", ".glow"));
  await record(page, 0.3);
  const quietest = (await record(page, 3)).left.dips(220);
  await record(page, delay + 0.3);
  const glows = await dimmest(page);
  assert.ok(quietest.length >= 2, "too few pulses were heard");
  for (const heard of quietest.map((time) => time + delay)) {
    const [nearest] = glows.toSorted((a, b) => Math.abs(a - heard) - Math.abs(b - heard));
    assertNear(heard, nearest, 0.1, `a dip that's delayed by ${delay}`);
  }
}

async function sing(page) {
  await page.click(button("Rub Dusk"));
  await untilAudible(page);
}

test("a singing bowl's glow follows the delay as it grows, shrinks and stops being reported", () =>
  visit(device() + delayOf(0) + heapOnDusk(4), async (page) => {
    await sing(page);
    for (const delay of [0.55, null, 0.3]) {
      await page.run((it) => (window.delay = it), delay);
      await assertStillInStep(page, delay ?? 0);
    }

    await page.run(() => delete AudioContext.prototype.outputLatency && delete AudioContext.prototype.baseLatency);
    await assertStillInStep(page, 0);
  }));

test("a singing bowl's glow stays with a sound that has stalled, or been taken away for a while", () =>
  visit(device() + delayOf(0) + heapOnDusk(4), async (page) => {
    await sing(page);
    await page.stallSound(500);
    await assertStillInStep(page, 0);
    await page.run(() => tapped.suspend());
    await sleep(1800);
    await page.press("b");
    await assertStillInStep(page, 0);
  }));
