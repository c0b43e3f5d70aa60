// The states that the page can be in, for scripts to look at.

// A save skips the moves that aren't allowed, so this player just tries everything at each market.
function keenYear(markets, { reaches = 3, last = [], ...rest } = {}) {
  const moves = [{ ask: ["candles", 2] }, "next_market", "next_market", { buy: ["wool", 4, 6] }, "next_market", "next_market"];
  moves.push(...Array(reaches).fill({ improve: "reach" }));
  for (let today = 4; today <= markets; today++) {
    moves.push("buy_licence", { improve: "speed" });
    for (const good of ["wool", "candles", "onions", "wool"]) {
      for (const ahead of [2, 1, 1]) moves.push({ ask: [good, Math.min(today + ahead, 26)] });
    }

    if (today < markets) moves.push("next_market");
  }

  return { moves: [...moves, ...last], ...rest };
}

const fillStorage = tab => tab.run(() => { Storage.prototype.setItem = () => { throw new DOMException("", "QuotaExceededError"); }; });
const stopTime = tab => tab.run(() => { globalThis.setTimeout = () => 0; });
const promised = { promise: ["candles", 20, 10] };

// Each is a save, and the steps to take from it. Most are late in a year, when the purse and the
// lists are longest, and the columns narrowest.
export const screens = {
  "the first market": [{}],
  "a save that can't be read": [{ year: 0 }],
  "a reach of 2": [keenYear(12, { reaches: 0 })],
  "a reach of 3": [keenYear(13, { reaches: 1 })],
  "a reach of 4": [keenYear(14, { reaches: 2 })],
  "a reach of 6": [keenYear(18, { has_hindsight: true, last: [promised, { buy: ["wool", 24, 1] }] })],
  "a promise taken back": [keenYear(18, { last: [promised, { take_back: 0 }] })],
  "a reach that has been used": [keenYear(3, { reaches: 1, last: [{ ask: ["wool", 7] }] })],
  "details loading": [keenYear(17, { last: ["next_market"] }), stopTime, ...Array(8).fill("Sharpen wool on 3 Dec")],
  "full storage": [keenYear(24), fillStorage, "Next market"],
  "the reckoning": [keenYear(25, { has_hindsight: true }), fillStorage, "Next market"],
  "a last price of three figures": [keenYear(26, { year: 1886 })],
  "How to play": [{}, "How to play"],
  "the ledger": [keenYear(26), "Ledger"],
  "New year": [keenYear(18), "New year"],
  "the stall": [keenYear(18), "Buy wool"],
  "the customer": [keenYear(18), "Promise candles"],
};

export async function show(tab, name) {
  const [save, ...steps] = screens[name];
  await tab.open(save);
  for (const step of steps) await (step instanceof Function ? step(tab) : tab.press(step));
}
