#!/usr/bin/env node
// With the browser's font size at up to 24 pixels, every button shows and every note can be read.
import { withChromium } from "./support/chromium.mjs";
import { faultsOfDialog, faultsOfPage } from "./support/measuring.mjs";

const largestFont = 24;

async function expectNoFaults(tab, question, what, windows) {
  for (const [width, height] of windows) {
    await tab.resize(width, height);
    const faults = await tab.run(question);
    if (faults.length === 0) continue;
    console.error(`${what}, in ${width} by ${height}: ${faults.join("; ")}`);
    process.exitCode = 1;
  }
}

const describe = ({ fontSize, hasTouch }) => `at ${fontSize} pixels${hasTouch ? " with touch" : ""}`;

async function finishDeltaSeven(tab, device) {
  await tab.visit("?river=delta-7&lakes=3-5,6-9,1-10,13-15");
  for (const end of ["H, letter 3", "M, letter 6"]) await tab.press(end);
  const heading = await tab.run(() => document.querySelector(".heading").textContent);
  if (!heading.startsWith("River Acid.")) throw new Error(`the note is "${heading}"`);

  const windows = device.hasTouch ? [[412, 800], [375, 667]] : [[800, 600], [900, 700]];
  await expectNoFaults(tab, faultsOfPage, `River Acid ${describe(device)}`, windows);
}

const phones = [[320, 256], [320, 480], [320, 568], [360, 640], [390, 844], [568, 320], [844, 390]];

// Those, and the narrowest windows that each set of styles is for, which grow with the font.
function windowsFor({ fontSize }) {
  const from = (ems) => Math.ceil(ems * fontSize);
  const above = (ems) => Math.floor(ems * fontSize) + 1;
  const tall = [from(13.75), from(18.75), from(20), from(22.5), above(27.5), above(35), above(47.5), above(60), above(75)];
  const short = [from(35), above(35), above(43.75), above(60), above(75)];
  return [...phones, ...tall.map((width) => [width, above(30)]), ...short.map((width) => [width, from(30)])];
}

const dryDelta = "?river=delta-7&lakes=3-5,6-9,1-10,13-15,16-19,11-21";
const ruinedBrook = "?river=brook-91506&lakes=9-13,6-15,5-18";

// The links to open and the controls to press, for a crowded header or a long note.
const stages = {
  "a long name": ["?river=allotment"],
  "a long number": ["?river=meander-99999"],
  "a long count": ["?river=2027-02-01"],
  playing: [ruinedBrook, "Lake Ghost", "Let it back in"],
  "a chosen lake": [ruinedBrook, "Hint"],
  "a missing mouth": [dryDelta, "Undo", "A, letter 1", "D, letter 4", "Undo"],
  "no missing mouth": ["?river=shallow&lakes=4-6,2-8,12-14,10-16,1-18", "Undo"],
};

const dialogs = {
  "the report": [dryDelta, "Undo", "Report"],
  "the endings": ["?river=2027-02-01", "0 of 18 mouths"],
  "the Atlas": [dryDelta, "Undo", "Atlas"],
  "the help": [dryDelta, "How to play"],
  "starting over": [dryDelta, "Start over"],
  "a link's question": [dryDelta, "?river=delta-7&lakes=3-5"],
};

async function tryEach(ways, question, tab, device) {
  for (const [name, steps] of Object.entries(ways)) {
    await tab.run(() => localStorage.clear());
    for (const step of steps) await (step.startsWith("?") ? tab.visit(step) : tab.press(step));
    await expectNoFaults(tab, question, `${name} ${describe(device)}`, windowsFor(device));
  }
}

async function tryDevice(openTab, device) {
  const tab = await openTab(device);
  await finishDeltaSeven(tab, device);
  if (device.fontSize < largestFont) return;
  await tryEach(stages, faultsOfPage, tab, device);
  await tryEach(dialogs, faultsOfDialog, tab, device);
}

const devices = [20, largestFont].flatMap((fontSize) => [false, true].map((hasTouch) => ({ fontSize, hasTouch })));
await withChromium(process.env.SITE, (openTab) => Promise.all(devices.map((device) => tryDevice(openTab, device))));
