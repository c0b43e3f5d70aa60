// The sums for one trade. Storage is paid in advance, so a lot never costs anything later.
import ./band { Band }
import ./calendar { Day }
import ./goods { Good, Price }

// No market has more than 20 of a good for sale.
pub type Quantity = Int where 1 <= it <= 20

// A chance to buy on one day and sell on a later one. `band` is what's known of the later price.
pub data Deal { good: Good, bought: Day, due: Day, price: Price, band: Band } where bought < due

// What one unit costs to buy and to keep until `day`.
pub fn Deal.unit_cost(self, day: Day) -> Int { @price + @good.storage * (day - @bought) }

// The least and the most that one unit can make.
pub fn Deal.worst(self) -> Int { @band.low - @unit_cost(@due) }
pub fn Deal.best(self) -> Int { @band.high - @unit_cost(@due) }

// The most units that the purse can pay for, of those that are for sale.
pub fn Deal.most(self, purse: Int, for_sale: Int) -> Quantity? {
  claim if result is some(most) { most <= for_sale and most * @unit_cost(@due) <= purse }
  claim every quantity: Quantity {
    (quantity <= min(for_sale, @good.supply) and quantity * @unit_cost(@due) <= purse)
      == (result is some(most) and quantity <= most)
  }

  Quantity.of(min(min(for_sale, @good.supply), purse / @unit_cost(@due)))
}

pub type Trader = player | clerk

pub data Lot { deal: Deal, quantity: Quantity, buyer: Trader = :player }

pub fn Lot.cost(self) -> Int { @quantity * @deal.unit_cost(@deal.due) }

// The least and the most that the lot can make if it's kept until its day.
pub fn Lot.worst(self) -> Int { @quantity * @deal.worst() }
pub fn Lot.best(self) -> Int { @quantity * @deal.best() }

// What the lot makes if it's sold on `day` at `price`, after storage.
pub fn Lot.profit(self, day: Day, price: Price) -> Int {
  @quantity * price - @quantity * @deal.unit_cost(day)
}

// The worst and the best that a buyer is told of are what the lot makes at the ends of its band,
// and no price in the band makes less or more.
pub proof fn outlook_is_true(lot: Lot, price: Price) {
  require lot.deal.band.low <= price <= lot.deal.band.high

  spec deal = lot.deal
  spec made = lot.quantity * (price - deal.price - deal.good.storage * (deal.due - deal.bought))
  claim lot.profit(deal.due, price) == made
  claim lot.worst() <= made <= lot.best()
  claim if price == deal.band.low { made == lot.worst() }
  claim if price == deal.band.high { made == lot.best() }
}

pub data Sale { lot: Lot, day: Day, price: Price }

// The clerk sells only on the day that he planned, so an earlier sale is the player's doing.
pub fn Sale.trader(self) -> Trader {
  claim (result == :clerk) == (@lot.buyer == :clerk and @day == @lot.deal.due)

  if @day == @lot.deal.due { @lot.buyer } else { :player }
}

pub fn Sale.profit(self) -> Int {
  claim result
    == @lot.quantity
      * (@price - @lot.deal.price - @lot.deal.good.storage * (@day - @lot.deal.bought))

  @lot.profit(@day, @price)
}

// What goes into the purse: the price of the goods, and a refund of any storage that wasn't used.
pub fn Sale.takings(self) -> Int {
  claim result == @lot.cost() + @profit()

  @lot.quantity * (@price + @lot.deal.good.storage * (@lot.deal.due - @day))
}

test "a lot's sums include its storage" {
  deal = Deal { good: :wool, bought: 2, due: 5, price: 50, band: Band { low: 49, high: 64 } }
  lot = Lot { deal, quantity: 4 }
  expect (deal.worst(), deal.best(), lot.cost()) == (-10, 5, 236)
  expect (lot.worst(), lot.best()) == (-40, 20)
  expect deal.most(236, 6) == 4 and deal.most(235, 6) == 3 and deal.most(236, 2) == 2
  expect deal.most(58, 6) is none and deal.most(236, 0) is none

  on_time = Sale { lot, day: 5, price: 60 }
  expect (on_time.takings(), on_time.profit()) == (240, 4)
  early = Sale { lot, day: 3, price: 45 }
  expect (early.takings(), early.profit()) == (204, -32)
}
