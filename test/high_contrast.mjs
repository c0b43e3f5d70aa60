#!/usr/bin/env node
// Looks for the dashed and solid lines on 29 January 1750, with and without forced colors.
import { check } from "./support/chromium.mjs";
import { photograph, themes } from "./support/contrast.mjs";

// `costs` are today's price plus storage, for 12 and 26 February.
const goods = {
  onions: { dearest: 64, costs: [23, 24], pays: 22 },
  candles: { dearest: 128, costs: [101, 102], pays: 44 },
  wool: { dearest: 256, costs: [63, 66], pays: 88 },
};

await check(async tab => {
  await tab.resize(1280, 1100);
  await tab.open({ moves: [{ ask: ["candles", 2] }, "next_market", "next_market", "buy_licence"] });
  const faults = [];
  for (const [theme, features] of Object.entries(themes)) {
    await tab.setMedia(features);
    for (const [good, { dearest, costs, pays }] of Object.entries(goods)) {
      const chart = await photograph(tab, good);
      const first = await tab.run(good => document.querySelector(`.${good} .day`).getBoundingClientRect().toJSON(), good);
      for (const [place, columns, cost] of [
        ["in the first band", 0.5, costs[0]],
        ["between the bands", 0.9, (2 * costs[0] + costs[1]) / 3],
        ["in the second band", 1.5, costs[1]],
      ]) {
        for (const [line, price] of [["dashed", cost], ["solid", pays]]) {
          const x = Math.round(first.x + first.width * columns - chart.left);
          const y = Math.round(20 + (chart.height - 60) * (1 - price / dearest));

          // A dash and a gap are 8 pixels long.
          const best = Math.max(...Array.from({ length: 16 }, (_, spot) => chart.contrast(x + (spot >> 1), y - spot % 2)));
          if (best < 2.5) faults.push(`With ${theme}, the ${line} line of ${good} has a contrast of ${best.toFixed(2)} ${place}`);
        }
      }
    }
  }

  return faults;
});
