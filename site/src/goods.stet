// The three goods. All money is in whole pennies.
import json { Json }

pub type Price = Int where 1 <= it <= 256

// Each good has a power of two of possible prices, so a band always halves exactly. `storage` is
// the cost of keeping one unit for a fortnight, and `supply` is how many units each market has for
// sale. A good's customer pays a fixed price for each unit that's promised, and wants only so many
// for any one day.
pub table Good | label: Str | unit: Str | cheapest: Price | dearest: Price | storage: Int
    | supply: Int | customer: Str | pays: Price | wants: Int {
  onions  | "Onions"  | "sack"  | 1 | 64  | 1 | 20 | "The innkeeper" | 22 | 20
  candles | "Candles" | "crate" | 1 | 128 | 1 | 10 | "The bishop"    | 44 | 10
  wool    | "Wool"    | "bale"  | 1 | 256 | 3 | 6  | "The navy"      | 88 | 6
}

pub Good is Json

// Names an amount, as in "3 bales of wool".
pub fn Good.amount(self, quantity: Int) -> Text {
  "{quantity.with_noun(@unit, "{@unit}s")} of {@name}"
}

expect Good.wool.amount(1) == "1 bale of wool"
expect Good.onions.amount(20) == "20 sacks of onions"
expect Good.all.map(good => good.dearest - good.cheapest + 1) == [64, 128, 256]
