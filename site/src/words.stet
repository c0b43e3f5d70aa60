// How the page words its figures, its verdicts and the clerk's excuses.
import ./game { Game }
import ./goods { Good }
import ./verdict { Verdict }

pub fn money(pennies: Int) -> Text { "{pennies.with_commas()}p" }

pub fn gain(pennies: Int) -> Text {
  if pennies < 0 { "−{money(-pennies)}" } else { "+{money(pennies)}" }
}

// The least and the most that a trade can make.
pub fn outlook(worst: Int, best: Int) -> Text {
  if worst == best { gain(worst) } else { "{gain(worst)} to {gain(best)}" }
}

// Why the clerk will neither buy nor promise.
pub fn clerk_excuse(game: Game) -> Text {
  if game.orders == :rest { return "He has his feet up, as you asked." }
  sure = Good.all.flat_map(good => game.deals(good)).filter(deal => deal.worst() > 0)
  allowed = sure.filter(deal => game.orders.allow(deal))
  contracts = Good.all.flat_map(good => game.contracts(good))
  if sure.is_empty() and not contracts.any(contract => contract.worst() > 0) {
    if game.is_licensed {
      "He’s waiting for a whole band above its dashed line, or below its solid one."
    } else {
      "He won’t buy until a whole band is above its dashed line."
    }
  } else if allowed.is_empty() and contracts.any(contract => game.orders.allow_promise(contract)) {
    "He sees a sure promise, but the customer wants no more."
  } else if allowed.is_empty() {
    "There’s a sure profit, but it’s less than you told him to hold out for."
  } else if allowed.any(deal => game.books.for_sale(deal.good, game.today()) > 0) {
    "He sees a sure profit, but your purse can’t pay for it."
  } else {
    "He sees a sure profit, but you’ve bought all there is."
  }
}

// What a band is called, by both of the ways in which it could pay.
pub table band_label(buying: Verdict, promising: Verdict) -> Str {
  :sure     | :sure     => "sure profit, sure promise"
  :sure     | _         => "sure profit"
  _         | :sure     => "sure promise"
  :hopeless | :hopeless => "no profit"
  _         | _         => "could go either way"
}

claim every buying: Verdict {
  every promising: Verdict {
    (band_label(buying, promising) == "no profit")
      == (buying == :hopeless and promising == :hopeless)
  }
}

expect gain(1200) == "+1,200p" and gain(-3) == "−3p"
