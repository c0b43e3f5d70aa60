// A year of trading, and the moves that the player can make in it.
import json { Json }
import ./books { Books }
import ./calendar { Day, Year, last_day }
import ./goods { Good }
import ./lot { Deal, Lot, Quantity }
import ./prophecy { Prophecy }

const speed = 4
const reach = 3

pub type Move =
  | ask(Good, Day)
  | buy(Good, due: Day, quantity: Quantity)
  | sell(index: Int)
  | next_market

pub Move is Json

pub type Game {
  pub readonly prophecy: Prophecy,
  pub readonly books: Books,
  pub readonly details_left: Int,
}
  // No lot is kept past the day that its storage was paid up to.
  claim every lot in @books.lots { lot.deal.due > @prophecy.today }

pub fn Game.new(year: Year) -> Game {
  Game { prophecy: Prophecy(year), books: Books(), details_left: speed }
}

pub fn Game.today(self) -> Day { @prophecy.today }

pub fn Game.is_over(self) -> Bool { @today() == last_day }

// The furthest day that the ball can see.
pub fn Game.horizon(self) -> Day { min(@today() + reach, last_day) }

pub fn Game.can_ask(self, good: Good, day: Day) -> Bool {
  @details_left > 0 and @today() < day <= @horizon() and not @prophecy.band(good, day).is_exact()
}

// Buying today to sell on `due`, if the ball can see that day.
pub fn Game.deal(self, good: Good, due: Day) -> Deal? {
  if not (@today() < due <= @horizon()) { return none }
  price = @prophecy.price_today(good)
  Deal { good, bought: @today(), due, price, band: @prophecy.band(good, due) }
}

pub fn Game.most(self, deal: Deal) -> Quantity? {
  deal.most(@books.purse, @books.for_sale(deal.good, @today()))
}

// This is the only way to change a game. It returns false if the move isn't allowed.
pub fn Game.play(edit self, move: Move) -> Bool {
  claim @prophecy.follows_from(old @prophecy)
  claim result or identical(self, old self)

  match move {
    :ask(good, day) => @ask(good, day)
    :buy(good, due, quantity) => @buy(good, due, quantity)
    :sell(index) => @sell(index)
    :next_market => @next_market()
  }
}

fn Game.ask(edit self, good: Good, day: Day) -> Bool {
  if not @can_ask(good, day) { return false }
  @prophecy.sharpen(good, day)
  @details_left -= 1
  true
}

fn Game.buy(edit self, good: Good, due: Day, quantity: Quantity) -> Bool {
  deal = @deal(good, due) else return false
  most = @most(deal) else return false
  if quantity > most { return false }
  @books.buy(Lot { deal, quantity })
  true
}

fn Game.sell(edit self, index: Int) -> Bool {
  if not (0 <= index < @books.lots.size) { return false }
  @books.sell(index, @prophecy)
  true
}

fn Game.next_market(edit self) -> Bool {
  if @is_over() { return false }
  @prophecy.pass_fortnight()
  @books.sell_due(@prophecy)
  @details_left = speed
  true
}
