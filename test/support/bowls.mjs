// Compares what's heard with what the page shows.
import assert from "node:assert/strict";
import { until } from "./chromium.mjs";
import { part } from "./controls.mjs";
import { listen, record } from "./ear.mjs";
import { dimmest, watch } from "./eye.mjs";

export const bowls = ["Dusk", "Tide", "Frost"];

const audible = 0.01;
const inaudible = 0.001;

export const pot = async (page) => Number(await page.text(".count strong"));

export function assertNear(heard, shown, tolerance, what) {
  assert.ok(Math.abs(heard - shown) <= tolerance, `${what}: heard ${heard}, but shown ${shown}`);
}

// A bowl's figures, as they're written under it. An even bowl's low pitch is its high one.
export async function shown(page, bowl) {
  const pitches = (await page.text(part(bowl, ".pitches"))).match(/[\d.]+/g).map(Number);
  const rate = Number(await page.text(part(bowl, ".rate strong")));
  return { rate, low: pitches[0], high: pitches.at(-1) };
}

// The first touch has to wait for the synthesizer to load.
export function untilAudible(page) {
  return until("something is heard", async () => (await record(page, 0.05)).left.peak() > 0);
}

// Each of these bowls is heard on both sides, pulsing as it says, and the others aren't heard.
export async function assertSounding(page, sounding) {
  const figures = new Map();
  for (const bowl of bowls) figures.set(bowl, await shown(page, bowl));

  // That's long enough for two dips of the slowest pulse, wherever it starts.
  const rates = sounding.map((bowl) => figures.get(bowl).rate).filter((rate) => rate > 0);
  const sound = await listen(page, Math.max(2, ...rates.map((rate) => 120 / rate + 0.5)));
  for (const [side, channel] of Object.entries(sound)) {
    assert.ok(channel.peak() < 1, `the ${side} channel clips`);
    for (const [bowl, { rate, high }] of figures) {
      const where = `${bowl}, on the ${side}`;
      if (!sounding.includes(bowl)) {
        assert.ok(channel.loudness(high) < inaudible, `${where}, should be silent`);
        continue;
      }

      assert.ok(channel.loudness(high) > audible, `${where}, isn't heard at ${high} Hz`);
      assertNear(channel.pulsesAMinute(high), rate, 0.05, `the pulse of ${where}`);
    }
  }
}

// A singing bowl is dimmest when it's quietest, once the loudspeakers' delay has passed.
export async function assertInStep(page, bowl, { delay = 0, pulses = 1, settleSeconds = 0 } = {}) {
  if (settleSeconds > 0) await record(page, settleSeconds);
  const { rate, high } = await shown(page, bowl);
  await watch(page, part(bowl, ".glow"));
  const quietest = (await listen(page, (pulses * 60) / rate + 0.5)).left.dips(high);
  await record(page, delay + 0.3);
  const glows = await dimmest(page);
  assert.ok(quietest.length >= pulses, `too few of ${bowl}'s pulses were heard at ${rate}`);
  for (const heard of quietest.map((time) => time + delay)) {
    const [nearest] = glows.toSorted((a, b) => Math.abs(a - heard) - Math.abs(b - heard));
    assertNear(heard, nearest, 0.1, `a dip of ${bowl}'s at ${rate}, delayed by ${delay}`);
  }
}

// The bowl has just this pitch, and only fades.
export async function assertOnePitch(page, bowl, hertz) {
  for (const [side, channel] of Object.entries(await listen(page, 2))) {
    const where = `${bowl}, on the ${side}`;
    assert.ok(channel.loudness(hertz) > audible, `${where}, isn't heard at ${hertz} Hz`);
    assert.deepEqual(channel.dips(hertz), [], `${where}, shouldn't pulse`);
    assertNear(channel.pitch(hertz), hertz, 0.01, `the pitch of ${where}`);
  }
}

export async function hush(page) {
  await page.pressKey("h");
  await until("the bowls are silent", async () => {
    const { left, right } = await record(page, 0.1);
    return left.peak() === 0 && right.peak() === 0;
  });
}
