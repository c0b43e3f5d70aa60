// How the page words its figures.
import ./calendar { Day }
import ./game { Game }
import ./goods { Good }
import ./lot { Deal, Lot }
import ./promise { Contract, Promise }

pub fn money(pennies: Int) -> Text { "{pennies.with_commas()}p" }

pub fn gain(pennies: Int) -> Text {
  if pennies < 0 { "−{money(-pennies)}" } else { "+{money(pennies)}" }
}

// The least and the most that a lot can make if it's kept until its day.
pub fn outlook(lot: Lot) -> Text {
  spread(lot.quantity * lot.deal.worst(), lot.quantity * lot.deal.best())
}

pub fn promise_outlook(promise: Promise) -> Text { spread(promise.worst(), promise.best()) }

fn spread(worst: Int, best: Int) -> Text {
  if worst == best { gain(worst) } else { "{gain(worst)} to {gain(best)}" }
}

// Why the clerk will neither buy nor promise.
pub fn clerk_excuse(game: Game) -> Text {
  if game.orders == :rest { return "He has his feet up, as you asked." }
  sure = Good.all.flat_map(good => game.deals(good)).filter(deal => deal.worst() > 0)
  allowed = sure.filter(deal => game.orders.allow(deal))
  contracts = Good.all.flat_map(good => game.contracts(good))
  if sure.is_empty() and not contracts.any(contract => contract.worst() > 0) {
    if game.is_licensed {
      "He’s waiting for a whole band above its dashed line, or below its solid one."
    } else {
      "He won’t buy until a whole band is above its dashed line."
    }
  } else if allowed.is_empty() and contracts.any(contract => game.orders.allow_promise(contract)) {
    "He sees a sure promise, but the customer wants no more."
  } else if allowed.is_empty() {
    "There’s a sure profit, but it’s less than you told him to hold out for."
  } else if allowed.any(deal => game.books.for_sale(deal.good, game.today()) > 0) {
    "He sees a sure profit, but your purse can’t pay for it."
  } else {
    "He sees a sure profit, but you’ve bought all there is."
  }
}

pub type Verdict = sure | open | hopeless

pub fn verdict(deal: Deal) -> Verdict {
  spec cost = deal.price + deal.good.storage * (deal.due - deal.bought)
  claim (result == :sure) == (deal.band.low > cost)
  claim (result == :hopeless) == (deal.band.high <= cost)

  if deal.worst() > 0 { :sure } else if deal.best() > 0 { :open } else { :hopeless }
}

pub fn promise_verdict(contract: Contract) -> Verdict {
  claim (result == :sure) == (contract.band.high < contract.good.pays)
  claim (result == :hopeless) == (contract.band.low >= contract.good.pays)

  if contract.worst() > 0 { :sure } else if contract.best() > 0 { :open } else { :hopeless }
}

// Whether promising on a band would pay. It can't without a licence, or out of reach.
pub fn prospect(game: Game, good: Good, day: Day) -> Verdict {
  spec band = game.prophecy.band(good, day)
  spec is_offered = game.is_licensed and game.today() < day <= game.horizon()
  claim (result == :sure) == (is_offered and band.high < good.pays)
  claim (result == :hopeless) == (not is_offered or band.low >= good.pays)

  promise_verdict(game.contract(good, day) else return :hopeless)
}

// What a band is called, by both of the ways in which it could pay.
pub table band_label(buying: Verdict, promising: Verdict) -> Str {
  :sure     | :sure     => "sure profit, sure promise"
  :sure     | _         => "sure profit"
  _         | :sure     => "sure promise"
  :hopeless | :hopeless => "no profit"
  _         | _         => "could go either way"
}

claim every buying: Verdict {
  every promising: Verdict {
    (band_label(buying, promising) == "no profit")
      == (buying == :hopeless and promising == :hopeless)
  }
}

expect gain(1200) == "+1,200p" and gain(-3) == "−3p"
