#!/usr/bin/env node
// Measures each screen and dialog, in windows from 360 pixels wide, with text up to 24 pixels.
import { check } from "./support/chromium.mjs";
import { misfits, overhearCharts } from "./support/misfits.mjs";

// A save skips the moves that aren't allowed, so this player just tries everything at each market.
function keenYear(markets, { reaches = 3, last = [], ...rest } = {}) {
  const moves = [{ ask: ["candles", 2] }, "next_market", "next_market", { buy: ["wool", 4, 6] }, "next_market", "next_market"];
  moves.push(...Array(reaches).fill({ improve: "reach" }));
  for (let today = 4; today <= markets; today++) {
    moves.push("buy_licence", { improve: "speed" });
    for (const good of ["wool", "candles", "onions", "wool"]) {
      for (const ahead of [2, 1, 1]) moves.push({ ask: [good, Math.min(today + ahead, 26)] });
    }

    if (today < markets) moves.push("next_market");
  }

  return { moves: [...moves, ...last], ...rest };
}

const fillStorage = tab => tab.run(() => { Storage.prototype.setItem = () => { throw new DOMException("", "QuotaExceededError"); }; });
const promised = { promise: ["candles", 20, 10] };

// The purse and the lists are at their longest late in a year, when the columns are narrowest too.
const screens = {
  "the first market": [{}],
  "a save that can't be read": [{ year: 0 }],
  "a reach of 2": [keenYear(12, { reaches: 0 })],
  "a reach of 3": [keenYear(13, { reaches: 1 })],
  "a reach of 4": [keenYear(14, { reaches: 2 })],
  "a reach of 6": [keenYear(18, { has_hindsight: true, last: [promised, { buy: ["wool", 24, 1] }] })],
  "a promise taken back": [keenYear(18, { last: [promised, { take_back: 0 }] })],
  "a reach that has been used": [keenYear(3, { reaches: 1, last: [{ ask: ["wool", 7] }] })],
  "details loading": [keenYear(17, { last: ["next_market"] }), stopTime, ...Array(8).fill("Sharpen wool on 3 Dec")],
  "full storage": [keenYear(24), fillStorage, "Next market"],
  "the reckoning": [keenYear(25, { has_hindsight: true }), fillStorage, "Next market"],
  "a last price of three figures": [keenYear(26, { year: 1886 })],
  "How to play": [{}, "How to play"],
  "the ledger": [keenYear(26), "Ledger"],
  "New year": [keenYear(18), "New year"],
  "the stall": [keenYear(18), "Buy wool"],
  "the customer": [keenYear(18), "Promise candles"],
};

// No detail arrives after this.
function stopTime(tab) { return tab.run(() => { globalThis.setTimeout = () => 0; }); }

// Each size of text, with its windows. The layout changes at 52 and 68 times the text's size.
const windows = [[16, [360, 1088]], [20, [360, 480]], [24, [360, 412, 600, 768, 1248, 1632]]];

await check(async tab => {
  await tab.send("Page.addScriptToEvaluateOnNewDocument", { source: `(${overhearCharts})()` });
  const faults = [];
  for (const [name, [save, ...steps]] of Object.entries(screens)) {
    await tab.open(save);
    for (const step of steps) await (step instanceof Function ? step(tab) : tab.press(step));
    for (const [size, widths] of windows) {
      await tab.setTextSize(size);
      for (const width of widths) {
        await tab.resize(width, 640);
        faults.push(...(await tab.run(misfits)).map(fault => `${name}, at ${width} with text of ${size}: ${fault}`));
      }
    }
  }

  return faults;
});
