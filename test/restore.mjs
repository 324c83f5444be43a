#!/usr/bin/env node
// The built page once declined its own question about a restore, as soon as the file had been read.
// Page tests don't show that.
import assert from "node:assert/strict";
import { setTimeout as sleep } from "node:timers/promises";
import { withBuiltPage } from "./support/built_page.mjs";

const question = "It has 1 item, and replaces everything";
const declined = "This page changed before you could answer";
const item = { label: "From the backup", sender: "", kind: "letter", received: "2020-01-01" };
const backup = JSON.stringify({
  register: { house_address: "", directory: { contacts: [] }, items: [item], sent: [] },
});

async function answerRestore(page, answer) {
  await page.visit("/settings");
  await page.waitFor("Restore a backup");
  await page.chooseFile(backup);
  assert.equal(await page.waitFor(question, declined), question);
  await sleep(1000);
  assert.ok((await page.screen()).includes(question), "The question didn't wait for an answer.");
  await page.click(answer);
}

async function isRestored(page) {
  await page.visit("/");
  await page.waitFor("Unsorted tray");
  return (await page.screen()).includes(item.label);
}

await withBuiltPage(async (page) => {
  await answerRestore(page, "Cancel");
  assert.equal(await isRestored(page), false);

  await answerRestore(page, "Restore");
  await page.waitFor("Restored the backup.");
  assert.equal(await isRestored(page), true);
});
