#!/usr/bin/env node
// Moves the built page's bowls under a pointer that's held still.
import assert from "node:assert/strict";
import { test } from "node:test";
import { part, pot } from "./support/bowls.mjs";
import { until, visit } from "./support/chromium.mjs";

// The heap on Dusk's near side, which has a line of empty spots above it.
const lowHeap = part("Dusk", `.heap[cx="-43.5"]`);

test("a first click paints one dab, though the warning of no sound pushes the bowl down", () =>
  visit("delete window.AudioContext;", async (page) => {
    await page.resize(1280, 800);
    await page.hold(lowHeap, () => until("the page warns", () => page.text("main .alert")));
    assert.equal(await pot(page), 85);
  }));
