#!/usr/bin/env node
// Holds the built page's sound up while its picture goes on, and listens to where it resumes.
import assert from "node:assert/strict";
import { test } from "node:test";
import { setTimeout as sleep } from "node:timers/promises";
import { assertSounding, untilAudible } from "./support/bowls.mjs";
import { visit } from "./support/chromium.mjs";
import { button, part } from "./support/controls.mjs";
import { device, listen } from "./support/ear.mjs";

// A still point has no pulse, so both the sound and the glow only fade.
const strikeFrost = button("Strike a still point of Frost");

// In this time, Frost fades to less than a third.
const delay = 6000;

// How loud Frost is for the glow that it shows.
async function loudnessForGlow(page) {
  await untilAudible(page);
  const { right } = await listen(page, 0.2);
  const glow = await page.run((it) => Number(document.querySelector(it).style.opacity), part("Frost", ".halo"));
  return right.loudness(495) / glow;
}

// The sound and the glow are measured a moment apart, and this allows for a second of that.
function assertAlike(late, prompt) {
  assert.ok(Math.abs(Math.log(late / prompt)) < 0.2, `it's ${late / prompt} times as loud as it looks`);
}

test("a bowl whose sound was taken away for a while comes back as faded as it looks", () =>
  visit(device(), async (page) => {
    await page.click(strikeFrost);
    const prompt = await loudnessForGlow(page);
    await page.run(() => tapped.suspend());
    await sleep(delay);
    await page.pressKey("b");
    assertAlike(await loudnessForGlow(page), prompt);
  }));

test("a click gives the sound back, as a key does", () =>
  visit(device(), async (page) => {
    await page.click(button("Rub Dusk"));
    await untilAudible(page);
    await page.run(() => tapped.suspend());
    await page.click("h1");
    await assertSounding(page, ["Dusk"]);
  }));

// The test lets the page's synthesizer load by calling `finishLoading`.
function holdSynthesizer() {
  const { addModule } = AudioWorklet.prototype;
  const held = new Promise((resolve) => (window.finishLoading = resolve));
  AudioWorklet.prototype.addModule = async function (url) {
    if (url !== "/recorder.js") await held;
    return addModule.call(this, url);
  };
}

test("a first strike that waits for the synthesizer to load is heard as faded as it looks", () =>
  visit(`${device()} (${holdSynthesizer})();`, async (page) => {
    await page.click(strikeFrost);
    await sleep(delay);
    await page.run(() => finishLoading());
    const late = await loudnessForGlow(page);
    await page.click(strikeFrost);
    assertAlike(late, await loudnessForGlow(page));
  }));
