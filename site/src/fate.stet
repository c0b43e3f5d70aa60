// Makes a year's true prices. The same year always gets the same ones, which fate.tests pins.
import math { tau }
import random
import ./calendar { Year, day_count, last_day }
import ./goods { Good, Price }

const shortages_a_year = 3

// A shortage lifts a price at least this far up its good's range.
const least_shortage = 0.55

// This is just under that, in percent of the dearest price, so that every shortage is over it. Now
// and then an ordinary price is too.
const scarce_percent = 54

// Whether a price is high enough to be taken for a shortage.
pub fn is_scarce(good: Good, price: Price) -> Bool { price * 100 > good.dearest * scarce_percent }

// The market day around which a good tends to be dearest.
table high_season(good: Good) -> Int {
  :onions  => 8
  :candles => 25
  :wool    => 19
}

// One price for each market day. The seasons give a pattern to learn, and the shortages give the
// ball something to hunt for.
pub fn prices(year: Year, good: Good) -> List<Price> {
  claim result.size == day_count
  claim every price in result { good.cheapest <= price <= good.dearest }

  var rng = random.stream(year, Int(good))
  var levels = List<F64>(), drift = 0.0
  for day in 0..day_count {
    drift = drift * 0.3 + (rng.float() - 0.5) * 0.3
    season = (tau * F64(day - high_season(good)) / F64(last_day)).cos()
    levels.push(max(0.08, 0.28 + 0.08 * season + drift))
  }

  // The shortages are spread out, with one in each third of the year.
  for third in 0..shortages_a_year {
    levels[2 + third * 8 + rng.below(8)] = least_shortage + 0.45 * rng.float()
  }

  // The year opens cheaply, so that the first few questions are likely to find a trade.
  levels[0] = 0.08 + 0.06 * rng.float()
  levels.map(level => price_at(good, level))
}

// A level of 0 is the good's cheapest price, and 1 is its dearest.
fn price_at(good: Good, level: F64) -> Price {
  span = good.dearest - good.cheapest
  good.cheapest + (level * F64(span)).round().to_int_clamped(0, span)
}

test "every market has a price within the good's range" (year: Year, good: Good) {
  expect prices(year, good).size == day_count
  expect prices(year, good).all(price => good.cheapest <= price <= good.dearest)
}

test "every year has shortages to find" (year: Year, good: Good) {
  expect prices(year, good).count(price => price >= price_at(good, 0.55)) >= 3
}

test "every shortage is taken for one, as is a price of a penny or two less" {
  (good, least) = each((Good.onions, 35), (Good.candles, 70), (Good.wool, 139))
  expect is_scarce(good, price_at(good, least_shortage))
  expect is_scarce(good, least) and not is_scarce(good, least - 1)
}

expect prices(1750, :wool) != prices(1751, :wool)
