// A year of trading, and the moves that the player can make in it.
import json { Json }
import ./ball { Ball, Grade, Power }
import ./books { Books }
import ./calendar { Day, Year, last_day }
import ./clerk { Orders }
import ./goods { Good }
import ./lot { Deal, Lot, Quantity, Sale }
import ./promise { Contract, Promise, licence_cost }
import ./prophecy { Prophecy }

pub type Move =
  | ask(Good, Day)
  | buy(Good, due: Day, quantity: Quantity)
  | sell(index: Int)
  | improve(Power)
  | instruct(Orders)
  | next_market
  | buy_licence
  | promise(Good, due: Day, quantity: Quantity)
  | take_back(index: Int)

pub Move is Json

pub type Game {
  pub readonly prophecy: Prophecy,
  pub readonly books: Books,
  pub readonly ball: Ball,
  pub readonly details_left: Int,
  pub readonly orders: Orders = :any_profit,
  pub readonly is_licensed: Bool = false,
}
  claim 0 <= @details_left <= @ball.amount(:speed)
  // Whatever methods are added later, the future stays fixed, no band widens, and none narrows
  // unless a detail is spent.
  claim every method { @prophecy.follows_from(old @prophecy) }
  claim every method {
    @prophecy.has_bands_of(old @prophecy) or @details_left < old @details_left
  }
  // No lot is kept past the day that its storage was paid up to.
  claim every lot in @books.lots { lot.deal.due > @prophecy.today }
  // What a buyer was told of the selling price is true.
  claim every lot in @books.lots { is_honest(lot.deal, @prophecy) }
  // The clerk holds only lots whose bands guaranteed a profit after storage.
  claim every lot in @books.lots { lot.buyer == :player or lot.deal.worst() > 0 }
  // No trade of the clerk's has ever cost the player money.
  claim every sale in @books.sales { sale.trader() == :player or sale.profit() > 0 }
  claim every sale in @books.sales { sale.trader() == :player or covers_its_costs(sale) }
  // Every sale was at the true price of its day.
  claim every sale in @books.sales { sale.price == @prophecy.truth(sale.lot.deal.good, sale.day) }
  // Nothing is bought or sold ahead of its day, when its price would give away the future.
  claim every lot in @books.lots { lot.deal.bought <= @prophecy.today }
  claim every sale in @books.sales { sale.lot.deal.bought <= sale.day <= @prophecy.today }
  // No market sells more than it has.
  claim every good: Good {
    every day: Day { @books.taken(good, day) <= good.supply }
  }
  // Without a licence there are no promises.
  claim @is_licensed or (@books.promises.is_empty() and @books.deliveries.is_empty())
  // No promise is left open past its day.
  claim every promise in @books.promises {
    promise.contract.made <= @prophecy.today < promise.contract.due
  }
  // An open promise's deposit, worst and best go by its band as it is now.
  claim every promise in @books.promises {
    promise.contract.band == @prophecy.band(promise.contract.good, promise.contract.due)
  }
  // Every promise was kept at the true price of its day, and none ahead of that day.
  claim every kept in @books.deliveries {
    kept.price == @prophecy.truth(kept.promise.contract.good, kept.promise.contract.due)
      and kept.promise.contract.due <= @prophecy.today
  }
  // No promise has lost more than the deposit that was held for it.
  claim every kept in @books.deliveries { kept.promise.deposit() + kept.profit() >= 0 }
  // The clerk's promises are sure to make a profit, and each that he has kept has made one.
  claim every promise in @books.promises {
    promise.maker == :player or promise.contract.band.high < promise.contract.good.pays
  }
  claim every kept in @books.deliveries { kept.promise.maker == :player or kept.profit() > 0 }
  // No customer is promised more than he wants.
  claim every good: Good {
    every day: Day { books.promised(@books.promises, good, day) <= good.wants }
  }

// This is worked out afresh, so that it can't share a slip with the sums in lot.stet.
spec fn covers_its_costs(sale: Sale) -> Bool {
  deal = sale.lot.deal
  sale.price - deal.price > (sale.day - deal.bought) * deal.good.storage
}

spec fn is_honest(deal: Deal, prophecy: Prophecy) -> Bool {
  deal.price == prophecy.truth(deal.good, deal.bought)
    and deal.band.low <= prophecy.truth(deal.good, deal.due) <= deal.band.high
}

// The deal is at today's price, within reach, and on the very band that the player is shown.
spec fn Game.offers(self, deal: Deal) -> Bool {
  deal.bought == @prophecy.today
    and deal.due <= @prophecy.today + @ball.amount(:reach)
    and deal.price == @prophecy.truth(deal.good, deal.bought)
    and deal.band == @prophecy.band(deal.good, deal.due)
}

// All that has changed since `earlier` is that the player has paid for one more lot.
spec fn Game.has_bought(self, good: Good, due: Day, quantity: Quantity, earlier: Game) -> Bool {
  lot = @books.lots.last() else return false
  (lot.deal.good, lot.deal.due, lot.quantity, lot.buyer) == (good, due, quantity, :player)
    and earlier.offers(lot.deal)
    and @books.lots == earlier.books.lots + [lot]
    and @books.sales == earlier.books.sales
    and @books.has_promises_of(earlier.books)
    and @books.purse
      == earlier.books.purse - quantity * (lot.deal.price + good.storage * (due - lot.deal.bought))
    and identical(self, Game { ..earlier, books: @books })
}

// The contract is licensed, made today, within reach, and on the very band that's on show.
spec fn Game.offers_contract(self, contract: Contract) -> Bool {
  @is_licensed
    and contract.made == @prophecy.today
    and contract.due <= @prophecy.today + @ball.amount(:reach)
    and contract.band == @prophecy.band(contract.good, contract.due)
}

// All that has changed since `earlier` is that the player has put down one more promise's deposit.
spec fn Game.has_promised(self, good: Good, due: Day, quantity: Quantity, earlier: Game) -> Bool {
  promise = @books.promises.last() else return false
  (promise.contract.good, promise.contract.due, promise.quantity, promise.maker)
      == (good, due, quantity, :player)
    and earlier.offers_contract(promise.contract)
    and @books.promises == earlier.books.promises + [promise]
    and @books.deliveries == earlier.books.deliveries
    and @books.has_trades_and_investment_of(earlier.books)
    and @books.purse
      == earlier.books.purse - quantity * max(0, @prophecy.band(good, due).high - good.pays)
    and identical(self, Game { ..earlier, books: @books })
}

pub fn Game.new(year: Year) -> Game {
  claim result.prophecy == Prophecy(year)
  claim not result.has_seen_prices() and not result.is_licensed

  ball = Ball {}
  Game { prophecy: Prophecy(year), books: Books(), ball, details_left: ball.amount(:speed) }
}

pub fn Game.today(self) -> Day { @prophecy.today }

pub fn Game.is_over(self) -> Bool { @today() == last_day }

// Whether a detail has been spent, or the first market left.
pub fn Game.has_seen_prices(self) -> Bool { @today() > 0 or @details_left < @ball.amount(:speed) }

// The furthest day that the ball can see.
pub fn Game.horizon(self) -> Day { min(@today() + @ball.amount(:reach), last_day) }

pub fn Game.can_ask(self, good: Good, day: Day) -> Bool {
  claim result == @allows(:ask(good, day))

  @details_left > 0 and @today() < day <= @horizon() and not @prophecy.band(good, day).is_exact()
}

// The ways to buy a good today, one for each day that the ball can see.
pub fn Game.deals(self, good: Good) -> List<Deal> {
  claim result.size == max(@horizon() - @today(), 0)
  claim every deal in result { @offers(deal) and deal.good == good }
  claim every index in 0..result.size { result[index].due == @today() + 1 + index }

  price = @prophecy.price_today(good)
  var deals = List<Deal>()
  for due in @today() + 1..=@horizon() {
    deals.push(Deal { good, bought: @today(), due, price, band: @prophecy.band(good, due) })
  }

  deals
}

pub fn Game.most(self, deal: Deal) -> Quantity? {
  deal.most(@books.purse, @books.for_sale(deal.good, @today()))
}

// The ways to promise a good today, one for each day that the ball can see.
pub fn Game.contracts(self, good: Good) -> List<Contract> {
  claim result.size == if @is_licensed { max(@horizon() - @today(), 0) } else { 0 }
  claim every contract in result { @offers_contract(contract) and contract.good == good }
  claim every index in 0..result.size { result[index].due == @today() + 1 + index }

  if not @is_licensed { return [] }
  @deals(good).map(deal => Contract { good, made: deal.bought, due: deal.due, band: deal.band })
}

pub fn Game.contract(self, good: Good, due: Day) -> Contract? {
  claim (result is not none) == (@is_licensed and @today() < due <= @horizon())
  claim if result is some(contract) {
    @offers_contract(contract) and contract.good == good and contract.due == due
  }

  @contracts(good).first_where(contract => contract.due == due)
}

pub fn Game.most_to_promise(self, contract: Contract) -> Quantity? {
  contract.most(@books.purse, @books.wanted(contract.good, contract.due))
}

pub fn Game.can_take_back(self, promise: Promise) -> Bool { promise.contract.made == @today() }

pub fn Game.can_buy_licence(self) -> Bool {
  not @is_licensed and not @is_over() and licence_cost <= @books.spare()
}

// The lots in store, as the player is shown them. The books keep the band that a lot was bought on,
// but details may have narrowed it since.
pub fn Game.stock(self) -> List<Lot> {
  claim result.size == @books.lots.size
  claim every lot in result { lot.deal.band == @prophecy.band(lot.deal.good, lot.deal.due) }

  // Apart from its band, each is the lot that `:sell` takes from that place.
  claim every index, lot in @books.lots {
    result[index] == Lot { ..lot, deal: Deal { ..lot.deal, band: result[index].deal.band } }
  }

  @books.lots.map(lot => {
    band = @prophecy.band(lot.deal.good, lot.deal.due)
    Lot { ..lot, deal: Deal { ..lot.deal, band } }
  })
}

// The grade that the glassblower offers, whether or not it can be paid for. `play` accepts a reach
// that's of no use, because a save may hold one, and has to go on leading to the same game.
pub fn Game.grade_on_offer(self, power: Power) -> Grade? {
  claim result is none or result == @ball.next_grade(power)
  claim (result is not none) == @gains_by(power)

  if @is_over() or (power == :reach and @horizon() == last_day) { return none }
  @ball.next_grade(power)
}

// The next grade would give the player more details, or a band that can't be seen yet.
spec fn Game.gains_by(self, power: Power) -> Bool {
  grade = @ball.next_grade(power) else return false
  today = @prophecy.today
  match power {
    :speed => today < last_day and grade.amount > @ball.amount(:speed)
    :reach => any day: Day { today + @ball.amount(:reach) < day <= today + grade.amount }
  }
}

// What the clerk would buy if the market closed now.
pub fn Game.clerk_plan(self) -> List<Lot> {
  claim every lot in result { lot.deal.worst() > 0 and lot.buyer == :clerk }
  claim every lot in result { @offers(lot.deal) }
  claim result.sum(lot => lot.cost()) <= @books.purse
  claim every lot in result { @orders.allow(lot.deal) }
  claim clerk.fits_the_market(result, @books)
  claim every good: Good { clerk.is_thorough(result, @deals(good), @orders, @books) }
  claim every good: Good { clerk.is_best_first(result, @deals(good), @orders, @books) }

  clerk.plan(@deals(:onions) + @deals(:candles) + @deals(:wool), @orders, @books)
}

// What the clerk would promise if the market closed now.
pub fn Game.clerk_promises(self) -> List<Promise> {
  claim every promise in result {
    @offers_contract(promise.contract) and promise.maker == :clerk
  }

  claim every promise in result { promise.worst() > 0 and promise.deposit() == 0 }

  // He promises all that's still wanted wherever his orders allow it, and nothing elsewhere.
  claim every good: Good {
    every day: Day {
      books.promised(result, good, day)
        == if @is_worth_promising(good, day) { @books.wanted(good, day) } else { 0 }
    }
  }

  offered = @contracts(:onions) + @contracts(:candles) + @contracts(:wool)

  // Each good has a contract for each day in reach, at this place in the list.
  spec days = offered.size / 3
  prove every good: Good {
    every day: Day {
      if @is_licensed and @today() < day <= @horizon() {
        contract = offered[Int(good) * days + day - @today() - 1]
        contract.good == good and contract.due == day and @offers_contract(contract)
      }
    }
  }

  prove every good: Good {
    every day: Day {
      @is_worth_promising(good, day)
        == offered.any(it => it.good == good and it.due == day and @orders.allow_promise(it))
    }
  }

  clerk.promises(offered, @orders, @books)
}

spec fn Game.is_worth_promising(self, good: Good, day: Day) -> Bool {
  @is_licensed
    and @prophecy.today < day <= @prophecy.today + @ball.amount(:reach)
    and @orders.accept_top(@prophecy.band(good, day).high, good.pays)
}

// The clerk can't peek. If the player can't tell two games apart, he buys and promises the same in
// both, however their futures differ.
pub proof fn clerk_cannot_peek(one: Game, other: Game) {
  require one.prophecy.looks_like(other.prophecy)
  require one.books == other.books and one.ball == other.ball and one.orders == other.orders
  require one.is_licensed == other.is_licensed
  claim one.clerk_plan() == other.clerk_plan()
  claim one.clerk_promises() == other.clerk_promises()
}

// Which moves are allowed. Like `covers_its_costs`, it does its own sums.
pub spec fn Game.allows(self, move: Move) -> Bool {
  today = @prophecy.today
  furthest = today + @ball.amount(:reach)
  match move {
    :ask(good, day) => {
      band = @prophecy.band(good, day)
      @details_left > 0 and today < day <= furthest and band.low < band.high
    }
    :buy(good, due, quantity) => {
      bill = quantity * (@prophecy.truth(good, today) + good.storage * (due - today))
      today < due <= furthest
        and bill <= @books.purse
        and books.units(@books.lots, good, today) + quantity <= good.supply
    }
    :sell(index) => 0 <= index < @books.lots.size
    :improve(power) => {
      grade = @ball.next_grade(power) else return false
      today < last_day and @can_spare(grade.cost)
    }
    :instruct(_) => true
    :next_market => today < last_day
    :buy_licence => not @is_licensed and today < last_day and @can_spare(300)
    :promise(good, due, quantity) => @is_licensed
      and today < due <= furthest
      and quantity * (@prophecy.band(good, due).high - good.pays) <= @books.purse
      and books.promised(@books.promises, good, due) + quantity <= good.wants
    :take_back(index) =>
      0 <= index < @books.promises.size and @books.promises[index].contract.made == today
  }
}

spec fn Game.can_spare(self, cost: Int) -> Bool {
  cost <= @books.purse and @books.invested + cost <= @books.profits()
}

// This is the only way to change a game. It returns false if the move isn't allowed. The claims on
// Game hold after every move, and those here say what a move does to each part of the game.
pub fn Game.play(edit self, move: Move) -> Bool {
  // A move is accepted exactly when it's allowed, and one that's refused changes nothing.
  claim result == (old self).allows(move)
  claim result or identical(self, old self)

  // A question halves its band, and that's the only way for a band to narrow.
  claim match move {
    :ask(good, day) if result => @prophecy.has_halved(good, day, old @prophecy)
    else => @prophecy.has_bands_of(old @prophecy)
  }

  // A question costs one detail. More come only with a faster ball or a new market, where unused
  // ones are lost.
  claim if result {
    @details_left == match move {
      :ask(_, _) => old @details_left - 1
      :improve(:speed) => old @details_left + @ball.amount(:speed) - (old @ball).amount(:speed)
      :next_market => @ball.amount(:speed)
      else => old @details_left
    }
  }

  // The date changes only at the next market.
  claim @today() == (old self).today() + if result and move == :next_market { 1 } else { 0 }

  // The ball changes only by the grade that's bought.
  claim every power: Power {
    @ball.level(power)
      == (old @ball).level(power) + if result and move == :improve(power) { 1 } else { 0 }
  }

  // The clerk's orders stand until the player gives new ones.
  claim if move is :instruct(orders) { @orders == orders } else { @orders == old @orders }

  // A licence comes only by being bought, and lasts the year.
  claim @is_licensed == (old @is_licensed or (result and move == :buy_licence))

  // Each move does just this to the books. The purse follows, since they account for every penny.
  // So a lot enters the store only by `:buy` or by `clerk_plan`, whose claims say on what terms.
  claim if result {
    match move {
      :buy(good, due, quantity) => @has_bought(good, due, quantity, old self)
      :sell(index) => @books.has_sold(index, @prophecy, old @books)
      :improve(power) =>
        (old @ball).next_grade(power) is some(grade) and @books.has_invested(grade.cost, old @books)
      :next_market => @books.has_settled(
        old @books.lots + (old self).clerk_plan(),
        @prophecy,
        old @books,
      )
        and @books.has_kept(
          old @books.promises + (old self).clerk_promises(),
          @prophecy,
          old @books,
        )
      :ask(_, _) => @books.has_returned_surplus(@prophecy, old @books)
      :instruct(_) => @books == old @books
      :buy_licence => @books.has_invested(licence_cost, old @books)
      :promise(good, due, quantity) => @has_promised(good, due, quantity, old self)
      :take_back(index) => @books.has_taken_back(index, old @books)
    }
  }

  // The records rely on this: only a detail or a new market shows more than the opening prices, and
  // what has been seen stays seen.
  claim @has_seen_prices()
    == ((old self).has_seen_prices() or (result and move is :ask(_, _) | :next_market))

  match move {
    :ask(good, day) => @ask(good, day)
    :buy(good, due, quantity) => @buy(good, due, quantity)
    :sell(index) => @sell(index)
    :improve(power) => @improve(power)
    :instruct(orders) => @instruct(orders)
    :next_market => @next_market()
    :buy_licence => @buy_licence()
    :promise(good, due, quantity) => @promise(good, due, quantity)
    :take_back(index) => @take_back(index)
  }
}

fn Game.ask(edit self, good: Good, day: Day) -> Bool {
  if not @can_ask(good, day) { return false }
  @prophecy.sharpen(good, day)
  @books.return_surplus(@prophecy)
  @details_left -= 1
  true
}

fn Game.buy(edit self, good: Good, due: Day, quantity: Quantity) -> Bool {
  claim result == (old self).allows(:buy(good, due, quantity))
  claim if result { @has_bought(good, due, quantity, old self) } else { identical(self, old self) }

  deal = @deals(good).first_where(deal => deal.due == due) else return false
  most = @most(deal) else return false
  if quantity > most { return false }
  @books.buy([Lot { deal, quantity }])
  true
}

fn Game.sell(edit self, index: Int) -> Bool {
  if not (0 <= index < @books.lots.size) { return false }
  @books.sell(index, @prophecy)
  true
}

// An improvement works at once, so a faster ball adds to this fortnight's details.
fn Game.improve(edit self, power: Power) -> Bool {
  grade = @ball.next_grade(power) else return false
  if @is_over() or grade.cost > @books.spare() { return false }
  old_speed = @ball.amount(:speed)
  @books.invest(grade.cost)
  @ball.improve(power)
  @details_left += @ball.amount(:speed) - old_speed
  true
}

fn Game.buy_licence(edit self) -> Bool {
  if not @can_buy_licence() { return false }
  @books.invest(licence_cost)
  @is_licensed = true
  true
}

fn Game.promise(edit self, good: Good, due: Day, quantity: Quantity) -> Bool {
  claim result == (old self).allows(:promise(good, due, quantity))
  claim if result {
    @has_promised(good, due, quantity, old self)
  } else {
    identical(self, old self)
  }

  contract = @contract(good, due) else return false
  most = @most_to_promise(contract) else return false
  if quantity > most { return false }
  @books.promise([Promise { contract, quantity }])
  true
}

fn Game.take_back(edit self, index: Int) -> Bool {
  promise = @books.promises.get(index) else return false
  if not @can_take_back(promise) { return false }
  @books.take_back(index)
  true
}

fn Game.instruct(edit self, orders: Orders) -> Bool {
  @orders = orders
  true
}

fn Game.next_market(edit self) -> Bool {
  if @is_over() { return false }
  @close_market()
  @open_market()
  true
}

// The clerk does what he planned.
fn Game.close_market(edit self) {
  claim @books.lots == old @books.lots + (old self).clerk_plan()
  claim @books.promises == old @books.promises + (old self).clerk_promises()
  claim @books.sales == old @books.sales and @books.deliveries == old @books.deliveries
  claim @books.invested == old @books.invested
  claim identical(self, Game { ..old self, books: @books })

  plan = @clerk_plan()
  promises = @clerk_promises()

  // He buys only at today's market, and all that has left it is still in store, so it has enough.
  prove every good: Good {
    every day: Day { day == @today() or books.units(plan, good, day) == 0 }
  }

  prove every good: Good {
    @books.taken(good, @today()) == books.units(@books.lots, good, @today())
  }

  prove every good: Good {
    every day: Day {
      @books.taken(good, day) + books.units(plan, good, day) <= good.supply
    }
  }

  @books.buy(plan)
  @books.promise(promises)
}

// A fortnight passes, and whatever is due is settled.
fn Game.open_market(edit self) {
  proved require not @is_over()
  claim @books.has_settled(old @books.lots, @prophecy, old @books)
  claim @books.has_kept(old @books.promises, @prophecy, old @books)

  @prophecy.pass_fortnight()
  @books.sell_due(@prophecy)
  @books.keep_due(@prophecy)
  @details_left = @ball.amount(:speed)
}
