#!/usr/bin/env node
// With the browser's font size at up to 24 pixels, every button shows and every note can be read.
import { withChromium } from "./support/chromium.mjs";
import { faultsOfPage } from "./support/measuring.mjs";

async function expectNoFaults(tab, question, what, windows) {
  for (const [width, height] of windows) {
    await tab.resize(width, height);
    const faults = await tab.run(question);
    if (faults.length === 0) continue;
    console.error(`${what}, in ${width} by ${height}: ${faults.join("; ")}`);
    process.exitCode = 1;
  }
}

const describe = ({ fontSize, hasTouch }) => `at ${fontSize} pixels${hasTouch ? " with touch" : ""}`;

async function finishDeltaSeven(openTab, device) {
  const tab = await openTab(device);
  await tab.visit("?river=delta-7&lakes=3-5,6-9,1-10,13-15");
  for (const end of [3, 6]) await tab.pressEnterIn(`.river-tiles > :nth-child(${end})`);
  const heading = await tab.run(() => document.querySelector(".heading").textContent);
  if (!heading.startsWith("River Acid.")) throw new Error(`the note is "${heading}"`);

  const windows = device.hasTouch ? [[412, 800], [375, 667]] : [[800, 600], [900, 700]];
  await expectNoFaults(tab, faultsOfPage, `River Acid ${describe(device)}`, windows);
  await tab.close();
}

await withChromium(process.env.SITE, async (openTab) => {
  for (const fontSize of [20, 24]) {
    for (const hasTouch of [false, true]) await finishDeltaSeven(openTab, { fontSize, hasTouch });
  }
});
