#!/usr/bin/env node
// Measures each screen and dialog, in windows from 360 pixels wide, with text up to 24 pixels.
import { check } from "./support/chromium.mjs";
import { misfits, overhearCharts } from "./support/misfits.mjs";
import { screens, show } from "./support/screens.mjs";

// Each size of text, with its windows. The layout changes at 52 and 68 times the text's size.
const windows = [[16, [360, 1088]], [20, [360, 480]], [24, [360, 412, 600, 768, 1248, 1632]]];

await check(async tab => {
  await tab.send("Page.addScriptToEvaluateOnNewDocument", { source: `(${overhearCharts})()` });
  const faults = [];
  for (const name of Object.keys(screens)) {
    await show(tab, name);
    for (const [size, widths] of windows) {
      await tab.setTextSize(size);
      for (const width of widths) {
        await tab.resize(width, 640);
        faults.push(...(await tab.run(misfits)).map(fault => `${name}, at ${width} with text of ${size}: ${fault}`));
      }
    }
  }

  return faults;
});
