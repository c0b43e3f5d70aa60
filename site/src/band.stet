// What's known of a price, and how one yes-or-no detail narrows it.
import ./goods { Price }

// The prices from `low` to `high`, including both.
pub data Band { low: Price, high: Price } where low <= high

// How many prices are still possible.
pub fn Band.size(self) -> Int { @high - @low + 1 }

pub fn Band.is_exact(self) -> Bool { @low == @high }

pub fn Band.text(self) -> Text {
  if @is_exact() { "{@low}p" } else { "{@low}–{@high}p" }
}

// The next detail answers the question "Is the price over this?"
pub fn Band.middle(self) -> Price { (@low + @high) / 2 }

// The half of the band that holds `price`.
pub fn Band.half_with(self, price: Price) -> Band {
  proved require @low <= price <= @high
  claim @low <= result.low <= price <= result.high <= @high
  claim @size() / 2 <= result.size() <= (@size() + 1) / 2

  if price > @middle() {
    Band { low: @middle() + 1, high: @high }
  } else {
    Band { low: @low, high: @middle() }
  }
}

// A detail gives away nothing but its yes or no.
pub proof fn tells_one_bit(band: Band, one: Price, other: Price) {
  require band.low <= one <= band.high and band.low <= other <= band.high
  require (one > band.middle()) == (other > band.middle())
  claim band.half_with(one) == band.half_with(other)
}

expect Band { low: 9, high: 40 }.half_with(24) == Band { low: 9, high: 24 }
expect Band { low: 9, high: 40 }.half_with(25) == Band { low: 25, high: 40 }
expect Band { low: 7, high: 8 }.half_with(8).text() == "8p"
expect Band { low: 7, high: 7 }.half_with(7).text() == "7p"
