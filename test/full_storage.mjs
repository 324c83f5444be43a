#!/usr/bin/env node
// Page tests only pretend that storage is full. This fills the browser's own.
import assert from "node:assert/strict";
import { withBuiltPage } from "./support/built_page.mjs";

const fillStorage = `{
  let filler = "";
  for (let size = 2 ** 23; size >= 1; size /= 2) {
    try {
      localStorage.setItem("filler", filler + "x".repeat(size));
      filler += "x".repeat(size);
    } catch {}
  }
}`;

async function logItem(page, label) {
  await page.type("#label", label);
  await page.waitFor("One clear match.");
  await page.click("Log it");
}

await withBuiltPage(async (first, openPage) => {
  await first.visit("/");
  await first.waitFor("Unsorted tray");
  await logItem(first, "DataHawk");
  await first.waitFor("No. 22 is on shelf A4");
  await first.evaluate(fillStorage);
  await logItem(first, "Canal Bikes");
  await first.waitFor("couldn't be saved");
  await first.evaluate(`localStorage.removeItem("filler")`);

  const second = await openPage();
  await second.visit("/members/2");
  await second.waitFor("Leo Marsh");
  assert.doesNotMatch(await first.screen(), /out of date/);
  await second.evaluate(`document.querySelector("[aria-label='Remove Leo Marsh']").click()`);
  await second.waitFor("Removed the collector.");

  await first.send("Page.bringToFront");
  await first.waitFor("This tab is out of date, and needs a reload.");
  await logItem(first, "Amara Diallo");
  await first.waitFor("so nothing was changed");
  await first.visit("/members/2");
  await first.waitFor("They haven't named anyone to collect for them.");
  assert.doesNotMatch(await first.screen(), /out of date/);
});
