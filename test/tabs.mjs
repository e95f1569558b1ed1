#!/usr/bin/env node
// Links that are opened at the same moment, in tabs that really do run side by side.
import { runTests } from "./chromium.mjs";

// These are from Sam, Alex and Kim, on "a secret" in The Hall.
const links = [
  "/#eyJuIjoiU2FtIiwidCI6ImEgc2VjcmV0IiwiciI6IkhhcHB5IGJpcnRoZGF5IiwicCI6ImhhbGwiLCJlIjozMn052d903c5",
  "/#eyJuIjoiQWxleCIsInQiOiJhIHNlY3JldCIsInIiOiJsb3ZlIHlvdSIsInAiOiJoYWxsIiwiZSI6MzJ9d125e7cb",
  "/#eyJuIjoiS2ltIiwidCI6ImEgc2VjcmV0IiwiciI6IndlbGwgZG9uZSIsInAiOiJoYWxsIiwiZSI6MzJ9acac87bc",
];

// These three run in the page.
function senders() {
  if (!document.querySelector(".rooms")) document.querySelector(".whereabouts").click();
  return [...document.querySelectorAll(".sent bdi:first-child")].map((name) => name.textContent).sort();
}

function goToTheHall() {
  document.querySelector(".rooms button").click();
}

function lettersLeft() {
  return document.querySelector(".letters-left").textContent;
}

async function openAllAtOnce(open) {
  const first = await open("/");
  await first.lift("glad");
  await first.expect("35 letters left", lettersLeft);
  const tabs = await Promise.all(links.map((link) => open(link, { background: true })));
  for (const tab of tabs) await tab.expect("", () => location.hash);
  const later = await open("/");
  for (const tab of [first, ...tabs, later]) await tab.expect(["Alex", "Kim", "Sam"], senders);
  await later.run(goToTheHall);
  await later.expect("35 letters left", lettersLeft);
}

// The tabs don't collide every time.
await runTests(Object.fromEntries([1, 2, 3, 4].map((attempt) => {
  return [`three links that are opened at once are all listed, in try ${attempt}`, openAllAtOnce];
})));
