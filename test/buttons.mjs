#!/usr/bin/env node
// Tries the buttons and keys that Stet's page tests have no step for, on the built page's bowls.
import assert from "node:assert/strict";
import { test } from "node:test";
import { part } from "./support/bowls.mjs";
import { until, visit } from "./support/chromium.mjs";

const heap = part("Dusk", ".heap");
const pot = async (page) => Number(await page.text(".count strong"));

test("leaving by the mouse's Back button, over a seam, leaves the gold as it was", () =>
  visit("", async (page) => {
    await page.click(heap, { button: "back" });
    await until("the page has gone", async () => {
      const { currentIndex } = await page.send("Page.getNavigationHistory").catch(() => ({}));
      return currentIndex === 0;
    });
    await page.load();
    assert.equal(await pot(page), 86);
  }));
