#!/usr/bin/env node
// Plays the start of 1750 on two phones, with the browser's text at 24 pixels in place of 16.
import assert from "node:assert/strict";
import { check } from "./support/chromium.mjs";
import { misfits, overhearCharts } from "./support/misfits.mjs";

await check(async tab => {
  await tab.send("Page.addScriptToEvaluateOnNewDocument", { source: `(${overhearCharts})()` });
  await tab.setTextSize(24);
  const faults = [];
  for (const width of [360, 390]) {
    const measure = async step => faults.push(...(await tab.run(misfits)).map(fault => `At ${width}, after ${step}: ${fault}`));
    await tab.resize(width, 640);
    await tab.open();
    assert.equal(await tab.run(() => getComputedStyle(document.documentElement).fontSize), "24px");
    await tab.press("Sharpen candles on 29 Jan");
    await tab.waitFor("#speech b");
    await measure("the first detail");
    for (const target of [
      "Next market", "Next market", "Buy wool", "#due-4", "Buy", "Next market", "Next market",
      "A longer reach for 200p", "A longer reach for 350p", "A longer reach for 500p",
    ]) {
      await tab.press(target);
      await measure(target);
    }

    assert.equal(await tab.text("#purse"), "1,064p");
    const dates = await tab.run(() => [...document.querySelectorAll(".wool .when")].map(date => date.innerText));
    assert.deepEqual(dates, ["12 Mar", "26 Mar", "9 Apr", "23 Apr", "7 May", "21 May"]);
  }

  return faults;
});
