// How the page words its figures.
import ./game { Game }
import ./goods { Good }
import ./lot { Deal, Lot }
import ./promise { Contract, Promise }

pub fn money(pennies: Int) -> Text { "{pennies.with_commas()}p" }

pub fn gain(pennies: Int) -> Text {
  if pennies < 0 { "−{money(-pennies)}" } else { "+{money(pennies)}" }
}

// The least and the most that a lot can make if it's kept until its day.
pub fn outlook(lot: Lot) -> Text {
  spread(lot.quantity * lot.deal.worst(), lot.quantity * lot.deal.best())
}

pub fn promise_outlook(promise: Promise) -> Text { spread(promise.worst(), promise.best()) }

fn spread(worst: Int, best: Int) -> Text {
  if worst == best { gain(worst) } else { "{gain(worst)} to {gain(best)}" }
}

// Why the clerk will neither buy nor promise.
pub fn clerk_excuse(game: Game) -> Text {
  if game.orders == :rest { return "He has his feet up, as you asked." }
  sure = Good.all.flat_map(good => game.deals(good)).filter(deal => deal.worst() > 0)
  allowed = sure.filter(deal => game.orders.allow(deal))
  contracts = Good.all.flat_map(good => game.contracts(good))
  if sure.is_empty() and not contracts.any(contract => contract.worst() > 0) {
    if game.is_licensed {
      "He’s waiting for a whole band above its dashed line, or below its solid one."
    } else {
      "He won’t buy until a whole band is above its dashed line."
    }
  } else if allowed.is_empty() and contracts.any(contract => game.orders.allow_promise(contract)) {
    "He sees a sure promise, but the customer wants no more."
  } else if allowed.is_empty() {
    "There’s a sure profit, but it’s less than you told him to hold out for."
  } else if allowed.any(deal => game.books.for_sale(deal.good, game.today()) > 0) {
    "He sees a sure profit, but your purse can’t pay for it."
  } else {
    "He sees a sure profit, but you’ve bought all there is."
  }
}

pub table Verdict | label: Str {
  sure            | "sure profit"
  open            | "could go either way"
  hopeless        | "no profit"
}

pub fn verdict(deal: Deal) -> Verdict {
  spec cost = deal.price + deal.good.storage * (deal.due - deal.bought)
  claim (result == :sure) == (deal.band.low > cost)
  claim (result == :hopeless) == (deal.band.high <= cost)

  if deal.worst() > 0 { :sure } else if deal.best() > 0 { :open } else { :hopeless }
}

pub fn promise_verdict(contract: Contract) -> Verdict {
  claim (result == :sure) == (contract.band.high < contract.good.pays)
  claim (result == :hopeless) == (contract.band.low >= contract.good.pays)

  if contract.worst() > 0 { :sure } else if contract.best() > 0 { :open } else { :hopeless }
}

expect gain(1200) == "+1,200p" and gain(-3) == "−3p"
