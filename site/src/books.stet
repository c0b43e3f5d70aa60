// The purse, the storehouse, the open promises and the ledger.
import ./calendar { Day }
import ./goods { Good }
import ./lot { Lot, Sale, Trader }
import ./promise { Contract, Delivery, Promise }
import ./prophecy { Prophecy }

pub const opening_purse = 200

pub type Books {
  pub readonly purse: Int,
  pub readonly lots: List<Lot>,
  pub readonly sales: List<Sale>,
  pub readonly invested: Int = 0,
  pub readonly promises: List<Promise> = [],
  pub readonly deliveries: List<Delivery> = [],
}
  // Nobody goes into debt, and every penny is accounted for.
  claim @purse >= 0
  claim @purse + @invested + @lots.sum(lot => lot.cost()) + deposits(@promises)
    == opening_purse + @profits()

pub spec fn Books.profits(self) -> Int {
  @sales.sum(sale => sale.profit()) + @deliveries.sum(delivery => delivery.profit())
}

pub fn deposits(promises: [Promise]) -> Int { promises.sum(promise => promise.deposit()) }

pub fn Books.new() -> Books { Books { purse: opening_purse, lots: [], sales: [] } }

// The sales, apart from lots that were handed back on the day that they were bought.
pub fn Books.trades(self) -> List<Sale> {
  claim every sale: Sale {
    result.count(other => other == sale)
      == if sale.day > sale.lot.deal.bought { @sales.count(other => other == sale) } else { 0 }
  }

  @sales.filter(sale => sale.day > sale.lot.deal.bought)
}

pub fn Books.kept_on(self, day: Day) -> List<Delivery> {
  @deliveries.filter(kept => kept.promise.contract.due == day)
}

// The open promises' places in the books, soonest first, with ties in the order made. A saved move
// names a promise by its place, so the books themselves stay in the order made.
pub fn Books.soonest_first(self) -> List<Int> {
  claim is_permutation(result, range_list(0, @promises.size))
  claim every at in result { 0 <= at < @promises.size }
  claim every row in 1..result.size {
    (above, below) = (result[row - 1], result[row])
    (@promises[above].contract.due, above) <= (@promises[below].contract.due, below)
  }

  List.filled_by(@promises.size, at => at).sorted_by(at => (@promises[at].contract.due, at))
}

pub fn Books.profit_by(self, trader: Trader) -> Int {
  @sales.filter(sale => sale.trader() == trader).sum(sale => sale.profit())
    + @deliveries.filter(kept => kept.promise.maker == trader).sum(kept => kept.profit())
}

// The lines of the year's reckoning add up to the fortune.
pub proof fn reckoning_adds_up(books: Books) {
  require books.lots.is_empty() and books.promises.is_empty()
  claim books.purse
    == opening_purse + books.profit_by(:clerk) + books.profit_by(:player) - books.invested

  prove books.sales.sum(sale => sale.profit())
    == books.sales.filter(sale => sale.trader() == :clerk).sum(sale => sale.profit())
      + books.sales.filter(sale => sale.trader() == :player).sum(sale => sale.profit())
  prove books.deliveries.sum(kept => kept.profit())
    == books.deliveries.filter(kept => kept.promise.maker == :clerk).sum(kept => kept.profit())
      + books.deliveries.filter(kept => kept.promise.maker == :player).sum(kept => kept.profit())
}

// How much of a good the market still has for sale today.
pub fn Books.for_sale(self, good: Good, today: Day) -> Int {
  claim result == good.supply - units(@lots, good, today) and result <= good.supply

  bought = @lots.filter(lot => lot.deal.good == good and lot.deal.bought == today)
  good.supply - bought.sum(lot => Int(lot.quantity))
}

// How many units of a good in `lots` were bought on that day.
pub spec fn units(lots: [Lot], good: Good, day: Day) -> Int {
  lots.sum(lot => if lot.deal.good == good and lot.deal.bought == day {
    Int(lot.quantity)
  } else {
    0
  })
}

// How many units have left that day's market, whether they're still in store or were sold later.
pub spec fn Books.taken(self, good: Good, day: Day) -> Int {
  units(@lots, good, day)
    + @sales.sum(
      sale => if sale.lot.deal.good == good and sale.lot.deal.bought == day and sale.day > day {
        Int(sale.lot.quantity)
      } else {
        0
      }
    )
}

// How much more of a good its customer wants for a day that's still to come.
pub fn Books.wanted(self, good: Good, day: Day) -> Int {
  claim result == good.wants - promised(@promises, good, day) and result <= good.wants

  made = @promises.filter(promise => promise.contract.good == good and promise.contract.due == day)
  good.wants - made.sum(promise => Int(promise.quantity))
}

// How many units of a good `promises` are for on that day.
pub spec fn promised(promises: [Promise], good: Good, day: Day) -> Int {
  promises.sum(promise => if promise.contract.good == good and promise.contract.due == day {
    Int(promise.quantity)
  } else {
    0
  })
}

// What can be spent on certainty without touching the opening purse, whether that's in coin, stock
// or deposits. Without this limit, a first click could leave the player with nothing to trade.
pub fn Books.spare(self) -> Int {
  claim result == max(0, min(@purse, @profits() - @invested))

  (@purse + @lots.sum(lot => lot.cost()) + deposits(@promises) - opening_purse).clamp(0, @purse)
}

pub fn Books.invest(edit self, cost: Size) {
  proved require 0 < cost <= @spare()
  claim @purse == old @purse - cost and @has_invested(cost, old self)
  claim @invested <= @profits()

  @purse -= cost
  @invested += cost
}

pub fn Books.buy(edit self, lots: [Lot]) {
  proved require lots.sum(lot => lot.cost()) <= @purse
  claim every good: Good {
    every day: Day {
      @taken(good, day) == (old self).taken(good, day) + units(lots, good, day)
    }
  }

  @purse -= lots.sum(lot => lot.cost())
  @lots.extend(lots)
}

pub fn Books.sell(edit self, index: Int, prophecy: Prophecy) {
  proved require 0 <= index < @lots.size and prophecy.today <= @lots[index].deal.due
  claim @has_sold(index, prophecy, old self)
  claim every good: Good {
    every day: Day { @taken(good, day) <= (old self).taken(good, day) }
  }

  lot = @lots.remove(index)
  sale = Sale { lot, day: prophecy.today, price: prophecy.price_today(lot.deal.good) }
  @purse += sale.takings()
  @sales.push(sale)
}

pub fn Books.sell_due(edit self, prophecy: Prophecy) {
  proved require every lot in @lots { lot.deal.due >= prophecy.today }
  claim every lot in @lots { lot.deal.due > prophecy.today }
  claim @has_settled(old @lots, prophecy, old self) and @has_promises_of(old self)
  claim every good: Good {
    every day: Day { @taken(good, day) <= (old self).taken(good, day) }
  }

  while @lots.find_where(lot => lot.deal.due == prophecy.today) is some(index) {
    invariant @lots.filter(lot => lot.deal.due != prophecy.today)
      == (old @lots).filter(lot => lot.deal.due != prophecy.today)
    invariant @has_promises_of(old self)
    invariant @sales + sales_of(@lots, prophecy) == old @sales + sales_of(old @lots, prophecy)

    // No lot before this one is due, so its sale comes next.
    spec before = @lots[..index]
    spec after = @lots[index + 1..]
    prove @lots == before + [@lots[index]] + after
    prove before.filter(lot => lot.deal.due == prophecy.today).size == 0
    prove sales_of(@lots, prophecy)
      == [sold_today(@lots[index], prophecy)] + sales_of(after, prophecy)
    prove sales_of(before + after, prophecy) == sales_of(after, prophecy)
    @sell(index, prophecy)
  }
}

pub fn Books.promise(edit self, promises: [Promise]) {
  proved require deposits(promises) <= @purse
  claim @promises == old @promises + promises and @deliveries == old @deliveries
  claim @has_trades_and_investment_of(old self)

  @purse -= deposits(promises)
  @promises.extend(promises)
}

pub fn Books.take_back(edit self, index: Int) {
  proved require 0 <= index < @promises.size
  claim @has_taken_back(index, old self)

  promise = @promises.remove(index)
  @purse += promise.deposit()
}

// Gives each promise its band as it is now, and returns any deposit that's no longer needed.
pub fn Books.return_surplus(edit self, prophecy: Prophecy) {
  proved require every promise in @promises {
    prophecy.band(promise.contract.good, promise.contract.due).high <= promise.contract.band.high
  }

  claim @has_returned_surplus(prophecy, old self) and @purse >= old @purse

  held = deposits(@promises)
  @promises = @promises.map(promise => {
    band = prophecy.band(promise.contract.good, promise.contract.due)
    Promise { ..promise, contract: Contract { ..promise.contract, band } }
  })

  @purse += held - deposits(@promises)
}

// A promise's deposit covers any loss, so keeping it never takes from the purse.
pub fn Books.keep_due(edit self, prophecy: Prophecy) {
  proved require every promise in @promises {
    promise.contract.band == prophecy.band(promise.contract.good, promise.contract.due)
  }

  claim @has_kept(old @promises, prophecy, old self) and @has_trades_and_investment_of(old self)
  claim @purse >= old @purse
  claim every good: Good {
    every day: Day {
      promised(@promises, good, day) <= promised(old @promises, good, day)
    }
  }

  due = @promises.filter(promise => promise.contract.due == prophecy.today)
  kept =
    due.map(promise => Delivery { promise, price: prophecy.price_today(promise.contract.good) })
  prove every delivery in kept { delivery.promise.deposit() + delivery.profit() >= 0 }
  prove kept.sum(delivery => delivery.promise.deposit() + delivery.profit())
    == deposits(due) + kept.sum(delivery => delivery.profit())
  @purse += kept.sum(delivery => delivery.promise.deposit() + delivery.profit())
  @promises.retain(promise => promise.contract.due != prophecy.today)
  prove deposits(old @promises) == deposits(due) + deposits(@promises)
  @deliveries.extend(kept)
}

// Each of these four says all that has happened to the books since `earlier`.
pub spec fn Books.has_invested(self, cost: Int, earlier: Books) -> Bool {
  @invested == earlier.invested + cost
    and @lots == earlier.lots
    and @sales == earlier.sales
    and @has_promises_of(earlier)
}

pub spec fn Books.has_sold(self, index: Int, prophecy: Prophecy, earlier: Books) -> Bool {
  0 <= index < earlier.lots.size
    and @lots == earlier.lots[..index] + earlier.lots[index + 1..]
    and @sales == earlier.sales + [sold_today(earlier.lots[index], prophecy)]
    and @invested == earlier.invested
    and @has_promises_of(earlier)
}

pub spec fn Books.has_taken_back(self, index: Int, earlier: Books) -> Bool {
  0 <= index < earlier.promises.size
    and @promises == earlier.promises[..index] + earlier.promises[index + 1..]
    and @purse == earlier.purse + earlier.promises[index].deposit()
    and @deliveries == earlier.deliveries
    and @has_trades_and_investment_of(earlier)
}

pub spec fn Books.has_returned_surplus(self, prophecy: Prophecy, earlier: Books) -> Bool {
  @promises == earlier.promises.map(promise => on_todays_band(promise, prophecy))
    and @deliveries == earlier.deliveries
    and @has_trades_and_investment_of(earlier)
}

pub spec fn Books.has_promises_of(self, other: Books) -> Bool {
  @promises == other.promises and @deliveries == other.deliveries
}

pub spec fn Books.has_trades_and_investment_of(self, other: Books) -> Bool {
  @lots == other.lots and @sales == other.sales and @invested == other.invested
}

// Of `promises`, those that are due today have been kept at today's price, and the rest are open.
pub spec fn Books.has_kept(self, promises: [Promise], prophecy: Prophecy, earlier: Books) -> Bool {
  due = promises.filter(promise => promise.contract.due == prophecy.today)
  @promises == promises.filter(promise => promise.contract.due != prophecy.today)
    and @deliveries == earlier.deliveries + due.map(promise => kept_today(promise, prophecy))
}

// Of `lots`, those that are due today have been sold, and the rest are in store.
pub spec fn Books.has_settled(self, lots: [Lot], prophecy: Prophecy, earlier: Books) -> Bool {
  @lots == lots.filter(lot => lot.deal.due != prophecy.today)
    and @sales == earlier.sales + sales_of(lots, prophecy)
    and @invested == earlier.invested
}

spec fn on_todays_band(promise: Promise, prophecy: Prophecy) -> Promise {
  band = prophecy.band(promise.contract.good, promise.contract.due)
  Promise { ..promise, contract: Contract { ..promise.contract, band } }
}

spec fn kept_today(promise: Promise, prophecy: Prophecy) -> Delivery {
  Delivery { promise, price: prophecy.price_today(promise.contract.good) }
}

spec fn sold_today(lot: Lot, prophecy: Prophecy) -> Sale {
  Sale { lot, day: prophecy.today, price: prophecy.price_today(lot.deal.good) }
}

// The sales of those lots that are due today.
spec fn sales_of(lots: [Lot], prophecy: Prophecy) -> [Sale] {
  lots.filter(lot => lot.deal.due == prophecy.today).map(lot => sold_today(lot, prophecy))
}
