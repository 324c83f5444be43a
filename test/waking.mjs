#!/usr/bin/env node
// A computer that has just woken still shows the day on which it went to sleep. A page test can't
// move the clock without running the page's timers, so this is a script.
import assert from "node:assert/strict";
import { withBuiltPage } from "./support/built_page.mjs";

// In the sample, Northlight Capital moves on the sixth day, and Priya stops collecting for Sam.
const [firstDay, sixthDay] = ["2027-03-01", "2027-03-06"];

async function aBundleIsNotSentToTheOldAddress(page) {
  await page.visit("/outgoing");
  await page.waitFor("Send bundle");
  await page.setDay(sixthDay);
  assert.ok(!(await page.screen()).includes("88 Queen Street"));
  await page.click("Send bundle");
  await page.waitFor("That bundle's address or instruction has changed.");
  await page.waitFor("88 Queen Street");
}

async function mailIsNotHandedToAFormerCollector(page) {
  await page.visit("/members/2");
  await page.waitFor("Start a pickup");
  await page.click("Start a pickup");
  await page.waitFor("Hand over 3 items");
  await page.setDay(sixthDay);
  await page.click("Hand over 3 items");
  await page.waitFor("That person may not collect all of this mail today.");
  await page.waitFor("Hand over 2 items");
}

async function aWarningWithAnOldDateIsNotMarked(page) {
  await page.visit("/messages");
  await page.waitFor("may be returned from March 8");
  await page.setDay(sixthDay);
  await page.click("Mark as sent");
  await page.waitFor("The register has changed in the meantime");
  await page.waitFor("City Council (may be returned from March 13");
}

async function thePageCatchesUpWhenItGetsTheFocus(page) {
  await page.visit("/outgoing");
  await page.waitFor("Send bundle");
  await page.setDay(sixthDay);
  await page.evaluate(`window.dispatchEvent(new Event("focus"))`);
  await page.waitFor("88 Queen Street");
}

for (const check of [
  aBundleIsNotSentToTheOldAddress,
  mailIsNotHandedToAFormerCollector,
  aWarningWithAnOldDateIsNotMarked,
  thePageCatchesUpWhenItGetsTheFocus,
]) {
  await withBuiltPage(async (page) => {
    await page.setDay(firstDay);
    await check(page);
  });
}
