import ./band { Band }
import ./goods { Price }

// With its storage, each bale costs 100p.
fn wool(low: Price) -> Deal {
  Deal { good: :wool, bought: 0, due: 2, price: 94, band: Band { low, high: 160 } }
}

test "breaking even after storage isn't a profit" {
  expect choose([], :any_profit) is none
  expect choose([wool(95), wool(100)], :any_profit) is none
  expect choose([wool(101)], :any_profit) == wool(101)
}

test "his orders set the least that he'll accept" {
  expect not Orders.tenth.allow(wool(109)) and Orders.tenth.allow(wool(110))
  expect not Orders.quarter.allow(wool(124)) and Orders.quarter.allow(wool(125))
  expect not Orders.rest.allow(wool(160))
}

test "he prefers the best return for each penny to the most for each unit" {
  onions = Deal { good: :onions, bought: 0, due: 1, price: 9, band: Band { low: 17, high: 24 } }
  expect choose([wool(150), onions, wool(120)], :any_profit) == onions
}

fn navy(high: Price) -> Contract {
  Contract { good: :wool, made: 0, due: 2, band: Band { low: 1, high } }
}

test "his orders for a promise are measured against the band's top" {
  // The navy pays 88p, which is 10% more than 80p, and 25% more than 70.4p.
  (orders, top) = each((Orders.any_profit, 87), (Orders.tenth, 80), (Orders.quarter, 70))
  expect orders.allow_promise(navy(top)) and not orders.allow_promise(navy(top + 1))
  expect not Orders.rest.allow_promise(navy(1))
}
