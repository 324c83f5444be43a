#!/usr/bin/env node
// The README says that 10,000 items fit. Every one of them is checked whenever the register is read.
import assert from "node:assert/strict";
import { withBuiltPage } from "./support/built_page.mjs";

const [memberCount, itemCount, bundleCount, bundleSize] = [500, 10_000, 95, 100];
const listOf = (length, make) => Array.from({ length }, (_, at) => make(at));

const contacts = listOf(memberCount, (id) => ({
  name: `Member ${id}`,
  role: { company: { plan: "office", shelf: `A${id % 50}` } },
}));

const items = listOf(itemCount, (id) => {
  const recipient = Math.floor(id / bundleSize);
  const fate = recipient < bundleCount ? { forwarded: recipient } : "waiting";
  const label = contacts[recipient].name;
  return { label, sender: "HMRC", kind: "letter", received: "2020-01-01", recipient, fate };
});

const sent = listOf(bundleCount, (recipient) => {
  const ids = listOf(bundleSize, (at) => recipient * bundleSize + at);
  return { bundle: { recipient, address: "1 Old Road", items: ids }, day: "2020-01-02" };
});

const register = { house_address: "", directory: { contacts }, items, sent };

await withBuiltPage(async (page) => {
  await page.visit("/settings");
  await page.waitFor("Restore a backup");
  await page.chooseFile(JSON.stringify({ register }));
  await page.waitFor("replaces everything");
  await page.click("Restore");
  await page.waitFor("Restored the backup.");
  await page.visit("/");
  await page.waitFor("Unsorted tray");
  assert.match(await page.screen(), / 500 waiting 500 overdue /);

  const unsent = items.map((item) => ({ ...item, fate: "waiting" }));
  await page.visit("/settings");
  await page.waitFor("Restore a backup");
  await page.chooseFile(JSON.stringify({ register: { ...register, items: unsent, sent: [] } }));
  await page.waitFor("9,500 items that have left would be waiting again. The first 10 are Nos. 1,");
  await page.click("Restore");
  await page.waitFor("Restored the backup.");
});

// Every item has had two messages, but for the last member's. It all has to fit, and survive a reload.
const untold = memberCount - 1;
const toldContacts = contacts.map((contact, id) => ({ ...contact, email: `member.${id}@example.com` }));
const toldItems = items.map((item, id) => {
  const recipient = id % memberCount;
  const { name, email } = toldContacts[recipient];
  const notice = (day, is_warning) => ({ day, recipient, name, email, is_warning });
  const notices = recipient === untold ? [] : [notice("2020-01-01", false), notice("2020-03-01", true)];
  return { ...item, label: name, recipient, fate: "waiting", notices };
});

await withBuiltPage(async (page) => {
  const told = { ...register, directory: { contacts: toldContacts }, items: toldItems, sent: [] };
  await page.visit("/settings");
  await page.waitFor("Restore a backup");
  await page.chooseFile(JSON.stringify({ register: told }));
  await page.waitFor("replaces everything");
  await page.click("Restore");
  await page.waitFor("Restored the backup.");
  await page.visit("/");
  await page.waitFor("10000 overdue 1 message 0 to forward 9980 to return");

  await page.click("Messages");
  await page.waitFor(`Hello Member ${untold},`);
  await page.click("Mark as sent");
  await page.waitFor("There's nothing to tell anyone today.");
  await page.click("Outgoing");
  await page.waitFor("Return all");
  await page.click("Return all");
  await page.waitFor("Nothing has to go back.");
  await page.visit("/");
  await page.waitFor("20 waiting 20 overdue 0 messages 0 to forward 0 to return");
});

// Every item's label is remembered.
const labels = Object.fromEntries(
  items.map(({ recipient }, id) => [`the editor box ${id}`, { written: `The Editor, Box ${id}`, recipient }]),
);

await withBuiltPage(async (page) => {
  await page.visit("/settings");
  await page.waitFor("Restore a backup");
  await page.chooseFile(JSON.stringify({ register: { ...register, directory: { contacts, labels } } }));
  await page.waitFor("replaces everything");
  await page.click("Restore");
  await page.waitFor("Restored the backup.");
  await page.visit("/");
  await page.waitFor("Unsorted tray");
  await page.type("#label", "THE EDITOR BOX 9999");
  await page.waitFor("Remembered label");
  await page.click("Log it");
  await page.waitFor("No. 10001 is on shelf A49, for Member 99.");

  await page.visit("/members/99");
  await page.waitFor("The Editor, Box 9999");
  await page.evaluate(`document.querySelector("#labels button").click()`);
  await page.waitFor("Removed the label The Editor, Box 9900.");
});
