// The clerk, who never gambles. He's shown only deals and contracts, which hold bands and no future
// price.
import json { Json }
import ./books { Books, promised, units }
import ./calendar { Day }
import ./goods { Good }
import ./lot { Deal, Lot, Quantity }
import ./promise { Contract, Promise }

// The player's standing orders. A trade has to be sure to earn `percent` of what it costs, and a
// promise `percent` of the most that its goods could cost.
pub table Orders | label: Str                | percent: Int? {
  any_profit     | "Take any sure profit"    | 0
  tenth          | "Hold out for a sure 10%" | 10
  quarter        | "Hold out for a sure 25%" | 25
  rest           | "Do nothing"              | none
}

pub Orders is Json

pub fn Orders.allow(self, deal: Deal) -> Bool {
  claim if result {
    deal.band.low > deal.price + deal.good.storage * (deal.due - deal.bought)
  }

  claim if self == :any_profit { result == (deal.worst() > 0) }
  claim if self == :tenth {
    result == (deal.band.low * 10 >= deal.unit_cost(deal.due) * 11)
  }

  claim if self == :quarter {
    result == (deal.band.low * 4 >= deal.unit_cost(deal.due) * 5)
  }

  claim if self == :rest { not result }

  percent = @percent else return false
  deal.worst() > 0 and deal.worst() * 100 >= percent * deal.unit_cost(deal.due)
}

pub fn Orders.allow_promise(self, contract: Contract) -> Bool {
  claim result == @accept_top(contract.band.high, contract.good.pays)
  claim if result { contract.band.high < contract.good.pays }

  percent = @percent else return false
  contract.worst() > 0 and contract.worst() * 100 >= percent * contract.band.high
}

// Whether he'd promise goods that could cost as much as `top` to a customer who pays `price`.
pub spec fn Orders.accept_top(self, top: Int, price: Int) -> Bool {
  match self {
    :any_profit => price > top
    :tenth => price * 10 >= top * 11
    :quarter => price * 4 >= top * 5
    :rest => false
  }
}

// A sure promise takes no deposit, so he needn't choose, and promises all that's still wanted.
pub fn promises(offered: [Contract], orders: Orders, books: Books) -> List<Promise> {
  proved require every later in 0..offered.size {
    every earlier in 0..later {
      offered[earlier].good != offered[later].good or offered[earlier].due != offered[later].due
    }
  }

  claim every promise in result {
    offered.has(promise.contract)
      and orders.allow_promise(promise.contract)
      and promise.maker == :clerk
  }

  claim promises_all_wanted(result, offered, orders, books)

  var made = List<Promise>()
  for at, contract in offered {
    invariant promises_all_wanted(made, offered[..at], orders, books)

    if not orders.allow_promise(contract) { continue }
    quantity = Quantity.of(books.wanted(contract.good, contract.due)) else continue
    made.push(Promise { contract, quantity, maker: :clerk })
  }

  made
}

spec fn promises_all_wanted(
  made: [Promise],
  offered: [Contract],
  orders: Orders,
  books: Books,
) -> Bool {
  every good: Good {
    every day: Day {
      is_sure = offered.any(it => it.good == good and it.due == day and orders.allow_promise(it))
      promised(made, good, day) == if is_sure { max(books.wanted(good, day), 0) } else { 0 }
    }
  }
}

// He spends what the player has left, on his best deal first, and takes at most one lot of each
// good.
pub fn plan(offered: [Deal], orders: Orders, books: Books) -> List<Lot> {
  claim every lot in result { offered.has(lot.deal) and orders.allow(lot.deal) }
  claim every lot in result { lot.buyer == :clerk }
  claim result.sum(lot => lot.cost()) <= books.purse
  claim fits_the_market(result, books)
  claim is_thorough(result, offered, orders, books)
  claim is_best_first(result, offered, orders, books)
  claim terminates

  var deals: List<Deal> = offered
  var lots = List<Lot>(), purse = books.purse
  while choose(deals, orders) is some(deal) {
    invariant every other in deals { offered.has(other) }
    invariant purse >= 0 and purse + lots.sum(lot => lot.cost()) == books.purse
    invariant every other in offered { deals.has(other) or not is_open(other, lots, orders, books) }
    invariant every other in deals {
      every lot in lots { lot.deal.good != other.good }
    }

    invariant fits_the_market(lots, books)
    invariant is_best_first(lots, offered, orders, books)
    invariant are_full(lots, books)
    decreases deals.size

    if deal.most(purse, books.for_sale(deal.good, deal.bought)) is some(quantity) {
      lot = Lot { deal, quantity, buyer: :clerk }
      purse -= lot.cost()
      lots.push(lot)
      deals.retain(other => other.good != deal.good)
    } else {
      deals.retain(other => other != deal)
    }
  }

  lots
}

pub spec fn fits_the_market(lots: [Lot], books: Books) -> Bool {
  every good: Good {
    every day: Day { units(lots, good, day) <= max(books.for_sale(good, day), 0) }
  }
}

// Having chosen `lots`, he could still take this deal.
spec fn is_open(deal: Deal, lots: [Lot], orders: Orders, books: Books) -> Bool {
  orders.allow(deal)
    and books.for_sale(deal.good, deal.bought) > 0
    and deal.unit_cost(deal.due) <= books.purse - lots.sum(lot => lot.cost())
    and every lot in lots { lot.deal.good != deal.good }
}

// He took all that he could of each deal, and there's no other that he could take.
pub spec fn is_thorough(lots: [Lot], offered: [Deal], orders: Orders, books: Books) -> Bool {
  are_full(lots, books) and every deal in offered { not is_open(deal, lots, orders, books) }
}

// Each lot either empties its market, or leaves too little in the purse for one more unit.
spec fn are_full(lots: [Lot], books: Books) -> Bool {
  every at, lot in lots {
    lot.quantity == books.for_sale(lot.deal.good, lot.deal.bought)
      or lot.deal.unit_cost(lot.deal.due) > books.purse - lots[..at + 1].sum(taken => taken.cost())
  }
}

// When he chose each lot, no deal with a better return was open to him.
pub spec fn is_best_first(lots: [Lot], offered: [Deal], orders: Orders, books: Books) -> Bool {
  every at in 0..lots.size {
    every deal in offered {
      not (is_open(deal, lots[..at], orders, books) and beats(deal, lots[at].deal))
    }
  }
}

// It's sure to earn more for each penny. This compares the two fractions exactly.
spec fn beats(deal: Deal, other: Deal) -> Bool {
  deal.worst() * other.unit_cost(other.due) > other.worst() * deal.unit_cost(deal.due)
}

// Of the deals that his orders allow, he takes the one that's sure to earn the most for each penny.
pub fn choose(deals: [Deal], orders: Orders) -> Deal? {
  claim if result is some(deal) { deals.has(deal) and orders.allow(deal) }
  claim (result is none) == not deals.any(deal => orders.allow(deal))
  claim if result is some(best) {
    every deal in deals { not (orders.allow(deal) and beats(deal, best)) }
  }

  best = try deals.filter(deal => orders.allow(deal)).max_by(sure_return)
  prove every deal in deals {
    if orders.allow(deal) and beats(deal, best) { sure_return(deal) > sure_return(best) }
  } by {
    millionths_are_enough(
      deal.worst(),
      deal.unit_cost(deal.due),
      best.worst(),
      best.unit_cost(best.due),
    )
  }

  best
}

// In millionths, which is fine enough to tell any two returns apart.
fn sure_return(deal: Deal) -> Int { deal.worst() * 1_000_000 / deal.unit_cost(deal.due) }

// Two fractions that differ do so by at least 1 / (cost * other_cost), which is over a millionth.
proof fn millionths_are_enough(gain: Int, cost: Int, other_gain: Int, other_cost: Int) {
  require gain > 0 and other_gain > 0 and 0 < cost <= 1000 and 0 < other_cost <= 1000
  require gain * other_cost > other_gain * cost
  claim gain * 1_000_000 / cost > other_gain * 1_000_000 / other_cost

  lower = other_gain * 1_000_000 / other_cost
  prove (lower + 1) * cost * other_cost <= gain * 1_000_000 * other_cost
}
