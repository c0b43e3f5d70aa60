// The clerk, who never gambles. He's shown only deals, which hold bands and no future price.
import json { Json }
import ./books { Books }
import ./lot { Deal, Lot }

// The player's standing orders. A trade has to be sure to earn `percent` of what it costs.
pub table Orders | label: Str                | percent: Int? {
  any_profit     | "Take any sure profit"    | 0
  tenth          | "Hold out for a sure 10%" | 10
  quarter        | "Hold out for a sure 25%" | 25
  rest           | "Buy nothing"             | none
}

pub Orders is Json

pub fn Orders.allow(self, deal: Deal) -> Bool {
  claim if result {
    deal.band.low > deal.price + deal.good.storage * (deal.due - deal.bought)
  }

  claim if self == :any_profit { result == (deal.worst() > 0) }

  percent = @percent else return false
  deal.worst() > 0 and deal.worst() * 100 >= percent * deal.unit_cost(deal.due)
}

// He spends what the player has left, on his best deal first, and takes at most one lot of each
// good.
pub fn plan(offered: [Deal], orders: Orders, books: Books) -> List<Lot> {
  claim every lot in result { offered.has(lot.deal) and orders.allow(lot.deal) }
  claim every lot in result { lot.buyer == :clerk }
  claim result.sum(lot => lot.cost()) <= books.purse

  var deals: List<Deal> = offered
  var lots = List<Lot>(), purse = books.purse
  while choose(deals, orders) is some(deal) {
    invariant every other in deals { offered.has(other) }
    invariant purse >= 0 and purse + lots.sum(lot => lot.cost()) == books.purse

    if deal.most(purse, books.for_sale(deal.good, deal.bought)) is some(quantity) {
      lot = Lot { deal, quantity, buyer: :clerk }
      purse -= lot.cost()
      lots.push(lot)
      deals.retain(other => other.good != deal.good)
    } else {
      deals.retain(other => other != deal)
    }
  }

  lots
}

// Of the deals that his orders allow, he takes the one that's sure to earn the most for each penny.
pub fn choose(deals: [Deal], orders: Orders) -> Deal? {
  claim if result is some(deal) { deals.has(deal) and orders.allow(deal) }
  claim (result is none) == not deals.any(deal => orders.allow(deal))

  deals.filter(deal => orders.allow(deal)).max_by(sure_return)
}

// In millionths, which is fine enough to tell any two returns apart.
fn sure_return(deal: Deal) -> Int { deal.worst() * 1_000_000 / deal.unit_cost(deal.due) }
