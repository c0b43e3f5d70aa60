// How the page words its figures.
import ./lot { Deal }

pub fn money(pennies: Int) -> Text { "{pennies.with_commas()}p" }

pub fn gain(pennies: Int) -> Text {
  if pennies < 0 { "−{money(-pennies)}" } else { "+{money(pennies)}" }
}

pub table Verdict | label: Str {
  sure            | "sure profit"
  open            | "could go either way"
  hopeless        | "no profit"
}

pub fn verdict(deal: Deal) -> Verdict {
  if deal.worst() > 0 { :sure } else if deal.best() > 0 { :open } else { :hopeless }
}

expect gain(1200) == "+1,200p" and gain(-3) == "−3p"
