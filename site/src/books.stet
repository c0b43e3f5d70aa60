// The purse, the storehouse and the ledger.
import ./calendar { Day }
import ./goods { Good }
import ./lot { Lot, Sale, Trader }
import ./prophecy { Prophecy }

pub const opening_purse = 200

pub type Books {
  pub readonly purse: Int,
  pub readonly lots: List<Lot>,
  pub readonly sales: List<Sale>,
  pub readonly invested: Int = 0,
}
  // Nobody goes into debt, and every penny is accounted for.
  claim @purse >= 0
  claim @purse + @invested + @lots.sum(lot => lot.cost())
    == opening_purse + @sales.sum(sale => sale.profit())

pub fn Books.new() -> Books { Books { purse: opening_purse, lots: [], sales: [] } }

// The sales, apart from lots that were handed back on the day that they were bought.
pub fn Books.trades(self) -> List<Sale> {
  claim every sale: Sale {
    result.count(other => other == sale)
      == if sale.day > sale.lot.deal.bought { @sales.count(other => other == sale) } else { 0 }
  }

  @sales.filter(sale => sale.day > sale.lot.deal.bought)
}

pub fn Books.profit_by(self, trader: Trader) -> Int {
  @sales.filter(sale => sale.trader() == trader).sum(sale => sale.profit())
}

// The lines of the year's reckoning add up to the fortune.
pub proof fn reckoning_adds_up(books: Books) {
  require books.lots.is_empty()
  claim books.purse
    == opening_purse + books.profit_by(:clerk) + books.profit_by(:player) - books.invested
}

// How much of a good the market still has for sale today.
pub fn Books.for_sale(self, good: Good, today: Day) -> Int {
  claim result == good.supply - units(@lots, good, today) and result <= good.supply

  bought = @lots.filter(lot => lot.deal.good == good and lot.deal.bought == today)
  good.supply - bought.sum(lot => Int(lot.quantity))
}

// How many units of a good in `lots` were bought on that day.
pub spec fn units(lots: [Lot], good: Good, day: Day) -> Int {
  lots.sum(lot => if lot.deal.good == good and lot.deal.bought == day {
    Int(lot.quantity)
  } else {
    0
  })
}

// How many units have left that day's market, whether they're still in store or were sold later.
pub spec fn Books.taken(self, good: Good, day: Day) -> Int {
  units(@lots, good, day)
    + @sales.sum(
      sale => if sale.lot.deal.good == good and sale.lot.deal.bought == day and sale.day > day {
        Int(sale.lot.quantity)
      } else {
        0
      }
    )
}

// What can be spent on the ball without touching the opening purse, whether that's in coin or in
// stock. Without this limit, a first click could leave the player with nothing to trade all year.
pub fn Books.spare(self) -> Int {
  claim result == max(0, min(@purse, @sales.sum(sale => sale.profit()) - @invested))

  (@purse + @lots.sum(lot => lot.cost()) - opening_purse).clamp(0, @purse)
}

pub fn Books.invest(edit self, cost: Size) {
  proved require 0 < cost <= @spare()
  claim @purse == old @purse - cost and @has_invested(cost, old self)
  claim @invested <= @sales.sum(sale => sale.profit())

  @purse -= cost
  @invested += cost
}

pub fn Books.buy(edit self, lots: [Lot]) {
  proved require lots.sum(lot => lot.cost()) <= @purse
  claim every good: Good {
    every day: Day {
      @taken(good, day) == (old self).taken(good, day) + units(lots, good, day)
    }
  }

  @purse -= lots.sum(lot => lot.cost())
  @lots.extend(lots)
}

pub fn Books.sell(edit self, index: Int, prophecy: Prophecy) {
  proved require 0 <= index < @lots.size and prophecy.today <= @lots[index].deal.due
  claim @has_sold(index, prophecy, old self)
  claim every good: Good {
    every day: Day { @taken(good, day) <= (old self).taken(good, day) }
  }

  lot = @lots.remove(index)
  sale = Sale { lot, day: prophecy.today, price: prophecy.price_today(lot.deal.good) }
  @purse += sale.takings()
  @sales.push(sale)
}

pub fn Books.sell_due(edit self, prophecy: Prophecy) {
  proved require every lot in @lots { lot.deal.due >= prophecy.today }
  claim every lot in @lots { lot.deal.due > prophecy.today }
  claim @has_settled(old @lots, prophecy, old self)
  claim every good: Good {
    every day: Day { @taken(good, day) <= (old self).taken(good, day) }
  }

  while @lots.find_where(lot => lot.deal.due == prophecy.today) is some(index) {
    invariant @lots.filter(lot => lot.deal.due != prophecy.today)
      == (old @lots).filter(lot => lot.deal.due != prophecy.today)
    invariant @sales + sales_of(@lots, prophecy) == old @sales + sales_of(old @lots, prophecy)

    // No lot before this one is due, so its sale comes next.
    spec before = @lots[..index]
    spec after = @lots[index + 1..]
    prove @lots == before + [@lots[index]] + after
    prove before.filter(lot => lot.deal.due == prophecy.today).size == 0
    prove sales_of(@lots, prophecy)
      == [sold_today(@lots[index], prophecy)] + sales_of(after, prophecy)
    prove sales_of(before + after, prophecy) == sales_of(after, prophecy)
    @sell(index, prophecy)
  }
}

// Each of these three says all that has happened to the books since `earlier`.
pub spec fn Books.has_invested(self, cost: Int, earlier: Books) -> Bool {
  @invested == earlier.invested + cost and @lots == earlier.lots and @sales == earlier.sales
}

pub spec fn Books.has_sold(self, index: Int, prophecy: Prophecy, earlier: Books) -> Bool {
  0 <= index < earlier.lots.size
    and @lots == earlier.lots[..index] + earlier.lots[index + 1..]
    and @sales == earlier.sales + [sold_today(earlier.lots[index], prophecy)]
    and @invested == earlier.invested
}

// Of `lots`, those that are due today have been sold, and the rest are in store.
pub spec fn Books.has_settled(self, lots: [Lot], prophecy: Prophecy, earlier: Books) -> Bool {
  @lots == lots.filter(lot => lot.deal.due != prophecy.today)
    and @sales == earlier.sales + sales_of(lots, prophecy)
    and @invested == earlier.invested
}

spec fn sold_today(lot: Lot, prophecy: Prophecy) -> Sale {
  Sale { lot, day: prophecy.today, price: prophecy.price_today(lot.deal.good) }
}

// The sales of those lots that are due today.
spec fn sales_of(lots: [Lot], prophecy: Prophecy) -> [Sale] {
  lots.filter(lot => lot.deal.due == prophecy.today).map(lot => sold_today(lot, prophecy))
}
