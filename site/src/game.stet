// A year of trading, and the moves that the player can make in it.
import json { Json }
import ./ball { Ball, Grade, Power }
import ./books { Books }
import ./calendar { Day, Year, last_day }
import ./clerk { Orders }
import ./goods { Good }
import ./lot { Deal, Lot, Quantity, Sale }
import ./prophecy { Prophecy }

pub type Move =
  | ask(Good, Day)
  | buy(Good, due: Day, quantity: Quantity)
  | sell(index: Int)
  | improve(Power)
  | instruct(Orders)
  | next_market

pub Move is Json

pub type Game {
  pub readonly prophecy: Prophecy,
  pub readonly books: Books,
  pub readonly ball: Ball,
  pub readonly details_left: Int,
  pub readonly orders: Orders = :any_profit,
}
  claim 0 <= @details_left <= @ball.amount(:speed)
  // Whatever methods are added later, the future stays fixed, no band widens, and none narrows
  // unless a detail is spent.
  claim every method { @prophecy.follows_from(old @prophecy) }
  claim every method {
    @prophecy.has_bands_of(old @prophecy) or @details_left < old @details_left
  }
  // No lot is kept past the day that its storage was paid up to.
  claim every lot in @books.lots { lot.deal.due > @prophecy.today }
  // What a buyer was told of the selling price is true.
  claim every lot in @books.lots { is_honest(lot.deal, @prophecy) }
  // The clerk holds only lots whose bands guaranteed a profit after storage.
  claim every lot in @books.lots { lot.buyer == :player or lot.deal.worst() > 0 }
  // No trade of the clerk's has ever cost the player money.
  claim every sale in @books.sales { sale.trader() == :player or sale.profit() > 0 }
  claim every sale in @books.sales { sale.trader() == :player or covers_its_costs(sale) }
  // Every sale was at the true price of its day.
  claim every sale in @books.sales { sale.price == @prophecy.truth(sale.lot.deal.good, sale.day) }
  // Nothing is bought or sold ahead of its day, when its price would give away the future.
  claim every lot in @books.lots { lot.deal.bought <= @prophecy.today }
  claim every sale in @books.sales { sale.lot.deal.bought <= sale.day <= @prophecy.today }
  // No market sells more than it has.
  claim every good: Good {
    every day: Day { @books.taken(good, day) <= good.supply }
  }

// This is worked out afresh, so that it can't share a slip with the sums in lot.stet.
spec fn covers_its_costs(sale: Sale) -> Bool {
  deal = sale.lot.deal
  sale.price - deal.price > (sale.day - deal.bought) * deal.good.storage
}

spec fn is_honest(deal: Deal, prophecy: Prophecy) -> Bool {
  deal.price == prophecy.truth(deal.good, deal.bought)
    and deal.band.low <= prophecy.truth(deal.good, deal.due) <= deal.band.high
}

// The deal is at today's price, within reach, and on the very band that the player is shown.
spec fn Game.offers(self, deal: Deal) -> Bool {
  deal.bought == @prophecy.today
    and deal.due <= @prophecy.today + @ball.amount(:reach)
    and deal.price == @prophecy.truth(deal.good, deal.bought)
    and deal.band == @prophecy.band(deal.good, deal.due)
}

// All that has changed since `earlier` is that the player has paid for one more lot.
spec fn Game.has_bought(self, good: Good, due: Day, quantity: Quantity, earlier: Game) -> Bool {
  lot = @books.lots.last() else return false
  (lot.deal.good, lot.deal.due, lot.quantity, lot.buyer) == (good, due, quantity, :player)
    and earlier.offers(lot.deal)
    and @books.lots == earlier.books.lots + [lot]
    and @books.sales == earlier.books.sales
    and @books.purse
      == earlier.books.purse - quantity * (lot.deal.price + good.storage * (due - lot.deal.bought))
    and identical(self, Game { ..earlier, books: @books })
}

pub fn Game.new(year: Year) -> Game {
  claim result.prophecy == Prophecy(year)
  claim not result.has_seen_prices()

  ball = Ball {}
  Game { prophecy: Prophecy(year), books: Books(), ball, details_left: ball.amount(:speed) }
}

pub fn Game.today(self) -> Day { @prophecy.today }

pub fn Game.is_over(self) -> Bool { @today() == last_day }

// Whether a detail has been spent, or the first market left.
pub fn Game.has_seen_prices(self) -> Bool { @today() > 0 or @details_left < @ball.amount(:speed) }

// The furthest day that the ball can see.
pub fn Game.horizon(self) -> Day { min(@today() + @ball.amount(:reach), last_day) }

pub fn Game.can_ask(self, good: Good, day: Day) -> Bool {
  @details_left > 0 and @today() < day <= @horizon() and not @prophecy.band(good, day).is_exact()
}

// The ways to buy a good today, one for each day that the ball can see.
pub fn Game.deals(self, good: Good) -> List<Deal> {
  claim result.size == max(@horizon() - @today(), 0)
  claim every deal in result { @offers(deal) and deal.good == good }
  claim every index in 0..result.size { result[index].due == @today() + 1 + index }

  price = @prophecy.price_today(good)
  var deals = List<Deal>()
  for due in @today() + 1..=@horizon() {
    deals.push(Deal { good, bought: @today(), due, price, band: @prophecy.band(good, due) })
  }

  deals
}

pub fn Game.most(self, deal: Deal) -> Quantity? {
  deal.most(@books.purse, @books.for_sale(deal.good, @today()))
}

// The lots in store, as the player is shown them. The books keep the band that a lot was bought on,
// but details may have narrowed it since.
pub fn Game.stock(self) -> List<Lot> {
  claim result.size == @books.lots.size
  claim every lot in result { lot.deal.band == @prophecy.band(lot.deal.good, lot.deal.due) }

  // Apart from its band, each is the lot that `:sell` takes from that place.
  claim every index, lot in @books.lots {
    result[index] == Lot { ..lot, deal: Deal { ..lot.deal, band: result[index].deal.band } }
  }

  @books.lots.map(lot => {
    band = @prophecy.band(lot.deal.good, lot.deal.due)
    Lot { ..lot, deal: Deal { ..lot.deal, band } }
  })
}

// The grade that the glassblower offers, whether or not it can be paid for. `play` accepts a reach
// that's of no use, because a save may hold one, and has to go on leading to the same game.
pub fn Game.grade_on_offer(self, power: Power) -> Grade? {
  claim result is none or result == @ball.next_grade(power)
  claim (result is not none) == @gains_by(power)

  if @is_over() or (power == :reach and @horizon() == last_day) { return none }
  @ball.next_grade(power)
}

// The next grade would give the player more details, or a band that can't be seen yet.
spec fn Game.gains_by(self, power: Power) -> Bool {
  grade = @ball.next_grade(power) else return false
  today = @prophecy.today
  match power {
    :speed => today < last_day and grade.amount > @ball.amount(:speed)
    :reach => any day: Day { today + @ball.amount(:reach) < day <= today + grade.amount }
  }
}

// What the clerk would buy if the market closed now.
pub fn Game.clerk_plan(self) -> List<Lot> {
  claim every lot in result { lot.deal.worst() > 0 and lot.buyer == :clerk }
  claim every lot in result { @offers(lot.deal) }
  claim result.sum(lot => lot.cost()) <= @books.purse
  claim every lot in result { @orders.allow(lot.deal) }
  claim clerk.fits_the_market(result, @books)
  claim every good: Good { clerk.is_thorough(result, @deals(good), @orders, @books) }
  claim every good: Good { clerk.is_best_first(result, @deals(good), @orders, @books) }

  clerk.plan(@deals(:onions) + @deals(:candles) + @deals(:wool), @orders, @books)
}

// The clerk can't peek. If the player can't tell two games apart, he buys the same in both, however
// their futures differ.
pub proof fn clerk_cannot_peek(one: Game, other: Game) {
  require one.prophecy.looks_like(other.prophecy)
  require one.books == other.books and one.ball == other.ball and one.orders == other.orders
  claim one.clerk_plan() == other.clerk_plan()
}

// Which moves are allowed. Like `covers_its_costs`, it does its own sums.
spec fn Game.allows(self, move: Move) -> Bool {
  today = @prophecy.today
  furthest = today + @ball.amount(:reach)
  match move {
    :ask(good, day) => {
      band = @prophecy.band(good, day)
      @details_left > 0 and today < day <= furthest and band.low < band.high
    }
    :buy(good, due, quantity) => {
      bill = quantity * (@prophecy.truth(good, today) + good.storage * (due - today))
      today < due <= furthest
        and bill <= @books.purse
        and books.units(@books.lots, good, today) + quantity <= good.supply
    }
    :sell(index) => 0 <= index < @books.lots.size
    :improve(power) => {
      grade = @ball.next_grade(power) else return false
      today < last_day
        and grade.cost <= @books.purse
        and @books.invested + grade.cost <= @books.sales.sum(sale => sale.profit())
    }
    :instruct(_) => true
    :next_market => today < last_day
  }
}

// This is the only way to change a game. It returns false if the move isn't allowed.
pub fn Game.play(edit self, move: Move) -> Bool {
  claim @prophecy.follows_from(old @prophecy)
  claim result == (old self).allows(move)
  claim result or identical(self, old self)

  // A question that's allowed costs one detail, and halves its band.
  claim if move is :ask(good, day) and (old self).can_ask(good, day) {
    @details_left == old @details_left - 1
      and @prophecy.band(good, day)
        == (old @prophecy).band(good, day).half_with(@prophecy.truth(good, day))
  }

  // That's the only way for a band to narrow.
  claim match move {
    :ask(good, day) if result => @prophecy.has_halved(good, day, old @prophecy)
    else => @prophecy.has_bands_of(old @prophecy)
  }

  // Details come only with a new market or a faster ball, and unused ones are lost.
  claim if result {
    @details_left == match move {
      :ask(_, _) => old @details_left - 1
      :improve(:speed) => old @details_left + @ball.amount(:speed) - (old @ball).amount(:speed)
      :next_market => @ball.amount(:speed)
      else => old @details_left
    }
  }

  // The clerk's orders stand until the player gives new ones.
  claim if move is :instruct(orders) { @orders == orders } else { @orders == old @orders }

  // The ball changes only by the grade that's bought, and the date only at the next market.
  claim every power: Power {
    @ball.level(power)
      == (old @ball).level(power) + if result and move == :improve(power) { 1 } else { 0 }
  }

  claim @today() == (old self).today() + if result and move == :next_market { 1 } else { 0 }

  // Just a detail or a new market shows the player more than the opening prices, and for good.
  claim @has_seen_prices()
    == ((old self).has_seen_prices() or (result and move is :ask(_, _) | :next_market))

  // Nothing that could lose money enters the storehouse unless the player buys it.
  claim move is :buy(_, _, _)
    or every lot in @books.lots { (old @books.lots).has(lot) or lot.deal.worst() > 0 }

  // Whoever buys a lot does so on the band that was on show.
  claim every lot in @books.lots { (old @books.lots).has(lot) or (old self).offers(lot.deal) }

  // Each move does just this to the books. The purse follows, since they account for every penny.
  claim if result {
    match move {
      :buy(good, due, quantity) => @has_bought(good, due, quantity, old self)
      :sell(index) => @books.has_sold(index, @prophecy, old @books)
      :improve(power) =>
        (old @ball).next_grade(power) is some(grade) and @books.has_invested(grade.cost, old @books)
      :next_market =>
        @books.has_settled(old @books.lots + (old self).clerk_plan(), @prophecy, old @books)
      :ask(_, _) | :instruct(_) => @books == old @books
    }
  }

  match move {
    :ask(good, day) => @ask(good, day)
    :buy(good, due, quantity) => @buy(good, due, quantity)
    :sell(index) => @sell(index)
    :improve(power) => @improve(power)
    :instruct(orders) => @instruct(orders)
    :next_market => @next_market()
  }
}

fn Game.ask(edit self, good: Good, day: Day) -> Bool {
  if not @can_ask(good, day) { return false }
  @prophecy.sharpen(good, day)
  @details_left -= 1
  true
}

fn Game.buy(edit self, good: Good, due: Day, quantity: Quantity) -> Bool {
  claim result == (old self).allows(:buy(good, due, quantity))
  claim if result { @has_bought(good, due, quantity, old self) } else { identical(self, old self) }

  deal = @deals(good).first_where(deal => deal.due == due) else return false
  most = @most(deal) else return false
  if quantity > most { return false }
  @books.buy([Lot { deal, quantity }])
  true
}

fn Game.sell(edit self, index: Int) -> Bool {
  if not (0 <= index < @books.lots.size) { return false }
  @books.sell(index, @prophecy)
  true
}

// An improvement works at once, so a faster ball adds to this fortnight's details.
fn Game.improve(edit self, power: Power) -> Bool {
  grade = @ball.next_grade(power) else return false
  if @is_over() or grade.cost > @books.spare() { return false }
  old_speed = @ball.amount(:speed)
  @books.invest(grade.cost)
  @ball.improve(power)
  @details_left += @ball.amount(:speed) - old_speed
  true
}

fn Game.instruct(edit self, orders: Orders) -> Bool {
  @orders = orders
  true
}

fn Game.next_market(edit self) -> Bool {
  claim every lot in @books.lots {
    (old @books.lots).has(lot) or ((old self).offers(lot.deal) and lot.deal.worst() > 0)
  }

  if @is_over() { return false }
  plan = @clerk_plan()

  // He buys only at today's market, and all that has left it is still in store, so it has enough.
  prove every good: Good {
    every day: Day { day == @today() or books.units(plan, good, day) == 0 }
  }

  prove every good: Good {
    @books.taken(good, @today()) == books.units(@books.lots, good, @today())
  }

  prove every good: Good {
    every day: Day {
      @books.taken(good, day) + books.units(plan, good, day) <= good.supply
    }
  }

  @books.buy(plan)
  @prophecy.pass_fortnight()
  @books.sell_due(@prophecy)
  @details_left = @ball.amount(:speed)
  true
}
