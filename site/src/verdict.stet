// Whether a band would pay, by buying on it or by promising on it.
import ./calendar { Day }
import ./game { Game }
import ./goods { Good }
import ./lot { Deal }
import ./promise { Contract }

// A trade makes a profit at every price in its band, at some, or at none.
pub type Verdict = sure | open | hopeless

fn Verdict.between(worst: Int, best: Int) -> Verdict {
  if worst > 0 { :sure } else if best > 0 { :open } else { :hopeless }
}

pub fn Verdict.of_deal(deal: Deal) -> Verdict {
  spec cost = deal.price + deal.good.storage * (deal.due - deal.bought)
  claim (result == :sure) == (deal.band.low > cost)
  claim (result == :hopeless) == (deal.band.high <= cost)

  Verdict.between(deal.worst(), deal.best())
}

pub fn Verdict.of_contract(contract: Contract) -> Verdict {
  claim (result == :sure) == (contract.band.high < contract.good.pays)
  claim (result == :hopeless) == (contract.band.low >= contract.good.pays)

  Verdict.between(contract.worst(), contract.best())
}

// There's no contract without a licence, or out of reach, so promising is then hopeless.
pub fn Verdict.of_contract_on_offer(game: Game, good: Good, day: Day) -> Verdict {
  spec band = game.prophecy.band(good, day)
  spec is_offered = game.is_licensed and game.today() < day <= game.horizon()
  claim (result == :sure) == (is_offered and band.high < good.pays)
  claim (result == :hopeless) == (not is_offered or band.low >= good.pays)

  Verdict.of_contract(game.contract(good, day) else return :hopeless)
}
