#!/usr/bin/env node
// Tries the built page's shelf and links with a real browser's storage, tabs and address bar.
import assert from "node:assert/strict";
import { test } from "node:test";
import { pot, shown } from "./support/bowls.mjs";
import { until, visit } from "./support/chromium.mjs";
import { button, shelfButton } from "./support/controls.mjs";
import { heap, oldWork, shelved } from "./support/saved.mjs";

const names = (page) => page.run(() => [...document.querySelectorAll(".tuning h3")].map((it) => it.textContent));

async function typeName(page, text) {
  await page.run(() => document.querySelector(".cabinet form input").focus());
  await page.send("Input.insertText", { text });
}

const keep = (page) => page.run(() => document.querySelector(".cabinet form").requestSubmit());

test("a full shelf of the largest tunings is kept, and the longest link opens in another browser", () =>
  visit(oldWork(heap("dusk", 108)), async (sender) => {
    const tones = ["🏻", "🏼", "🏽", "🏾", "🏿"];
    const longest = (i) => `👩${tones[i % 5]}‍❤️‍💋‍👨${tones[Math.floor(i / 5)]}`.repeat(30);
    await sender.click(shelfButton);
    for (let i = 0; i < 12; i++) {
      await typeName(sender, longest(i));
      await keep(sender);
      await until("it's kept", async () => (await names(sender)).length === i + 1);
    }

    await sender.click(`button[aria-label^="Copy link"]`);
    const readLink = () => sender.run(() => document.querySelector(".tuning input")?.value);
    await until("the link is shown", readLink);
    const link = await readLink();
    assert.ok(link.startsWith(sender.url) && link.length < 2000);

    await visit("", async (friend) => {
      const tab = await friend.openTab(friend.url + new URL(link).hash);
      assert.deepEqual(await names(tab), [longest(11)]);
      assert.equal(await pot(tab), 86);
      await tab.click(".offer .primary");
      await until("the pot is empty", async () => (await pot(tab)) === 0);
      assert.equal((await shown(tab, "Dusk")).rate, 1296);
      assert.equal(await tab.run(() => location.href), friend.url);
    });
  }));

test("all the gold goes from one bowl to another by a full shelf, once the first is bare", () => {
  const shelf = Array.from({ length: 12 }, (_, number) => shelved(`N${number}`, heap("tide", 108), number));
  return visit(oldWork(heap("dusk", 108)) + shelf.join(""), async (page) => {
    const ticks = () => page.run(() => document.querySelectorAll(".ticked").length);
    await page.click(shelfButton);
    await until("each bare Frost is ticked", async () => (await ticks()) === 12);
    await page.untilStill();
    await page.click(button("Bring back N0's Tide"));
    await until("it's refused", async () => /Scrape 108 dabs/.test(await page.text(".toasts")));
    assert.equal((await shown(page, "Dusk")).rate, 1296);

    await page.click(button("Bring back N0's Dusk"));
    await until("the pot is full", async () => (await pot(page)) === 108);
    await page.click(button("Bring back N0's Tide"));
    await until("every bowl is ticked", async () => (await ticks()) === 36);
    assert.equal((await shown(page, "Tide")).rate, 1296);
    assert.equal(await pot(page), 0);
  });
});

test("two tabs that keep at the same instant lose nothing", () =>
  visit("", async (first) => {
    await first.click(shelfButton);
    const second = await first.openTab();
    await second.click(shelfButton);
    const kept = [];
    for (let round = 0; round < 6; round++) {
      await typeName(first, `A${round}`);
      await typeName(second, `B${round}`);
      await Promise.all([keep(first), keep(second)]);
      kept.push(`A${round}`, `B${round}`);
    }

    for (const tab of [first, second]) {
      await until("it has all twelve", async () => (await names(tab)).length === 12);
      assert.deepEqual((await names(tab)).sort(), kept.sort());
    }
  }));
