#!/usr/bin/env node
// Whatever stands out on a chart without a theme has to stand out as well with forced colors.
import { check } from "./support/chromium.mjs";
import { photograph, themes } from "./support/contrast.mjs";
import { show } from "./support/screens.mjs";

// How many edges there are in `usual`, and how many of them have lost over a tenth of their contrast.
function compare(usual, forced) {
  let edges = 0, faded = 0;
  for (let y = 0; y < usual.height - 4; y++) {
    for (let x = 0; x < usual.width; x++) {
      if (usual.contrast(x, y) < 1.5) continue;
      edges += 1;
      if (forced.contrast(x, y) < 0.9 * usual.contrast(x, y)) faded += 1;
    }
  }

  return { edges, faded };
}

await check(async tab => {
  await tab.resize(412, 2000);
  const faults = [];
  for (const [name, size] of [["the first market", 16], ["a reach of 4", 16], ["details loading", 24], ["a last price of three figures", 16]]) {
    await tab.setTextSize(size);
    await show(tab, name);

    // The focus is a mark too.
    await tab.run(() => document.querySelector(".candles button.day")?.focus({ focusVisible: true }));
    for (const good of ["onions", "candles", "wool"]) {
      await tab.setMedia();
      const usual = await photograph(tab, good);
      for (const theme of ["a white ground", "a black ground"]) {
        await tab.setMedia(themes[theme]);
        const { edges, faded } = compare(usual, await photograph(tab, good));
        if (edges < 1000 || faded > 0) faults.push(`${name}, with ${theme}: ${faded} of ${edges} edges fade on the chart of ${good}`);
      }
    }
  }

  return faults;
});
