#!/usr/bin/env node
// Moves the built page's bowls under a pointer that's held still.
import assert from "node:assert/strict";
import { test } from "node:test";
import { pot } from "./support/bowls.mjs";
import { until, visit } from "./support/chromium.mjs";
import { button, part } from "./support/controls.mjs";

// The heap on Dusk's near side, which has a line of empty spots above it.
const lowHeap = part("Dusk", `.heap[cx="-43.5"]`);

test("a first click paints one dab, though the warning of no sound pushes the bowl down", () =>
  visit("delete window.AudioContext;", async (page) => {
    await page.resize(1280, 800);
    await page.hold(lowHeap, () => until("the page warns", () => page.text("main .alert")));
    assert.equal(await pot(page), 85);
  }));

test("however far a bowl moves, a still pointer neither paints a stroke nor rubs", () =>
  visit("", async (page) => {
    await page.resize(1280, 800);
    const shift = (x, y) => page.run((it) => (document.querySelector("main").style.translate = it), `${x}px ${y}px`);
    const isRubbed = () => page.run((it) => document.querySelector(it).ariaPressed === "true", button("Rub Dusk"));
    for (const x of [-40, -20, 0, 20]) {
      for (const y of [-45, -15, 0, 15, 30, 45]) {
        const before = await pot(page);
        for (const selector of [lowHeap, part("Dusk", ".still-point")]) {
          await page.hold(selector, () => shift(x, y));
          assert.equal(await pot(page), before - 1, `it painted after a shift of ${x}, ${y}`);
          assert.ok(!(await isRubbed()), `it rubbed after a shift of ${x}, ${y}`);
          await shift(0, 0);
        }
      }
    }
  }));
