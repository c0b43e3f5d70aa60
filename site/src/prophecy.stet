// The year's true prices, and what the ball has told of each. A true price is private to this
// file, which gives it out only once its market day has come.
import ./band { Band }
import ./calendar { Day, Year, day_count, last_day }
import ./fate
import ./goods { Good, Price }

type Forecast { price: Price, band: Band }
  // Every band contains the true price.
  claim @band.low <= @price <= @band.high

const forecast_count = 3 * day_count

pub type Prophecy { forecasts: List<Forecast>, pub readonly today: Day }
  claim @forecasts.size == forecast_count

fn position(good: Good, day: Day) -> Int { Int(good) * day_count + day }

pub fn Prophecy.new(year: Year) -> Prophecy {
  claim result.today == 0 and result.is_of(year)

  // Nothing is known until it's asked.
  claim every good: Good {
    every day: Day {
      result.band(good, day) == Band { low: good.cheapest, high: good.dearest }
    }
  }

  forecasts = unseen(year, :onions) + unseen(year, :candles) + unseen(year, :wool)
  Prophecy { forecasts, today: 0 }
}

fn unseen(year: Year, good: Good) -> List<Forecast> {
  claim result.size == day_count

  band = Band { low: good.cheapest, high: good.dearest }
  fate.prices(year, good).map(price => Forecast { price, band })
}

// Only claims can call this, so no code can peek through it.
pub spec fn Prophecy.truth(self, good: Good, day: Day) -> Int {
  @forecasts[position(good, day)].price
}

// Each good and day has the price that fate made for it.
pub spec fn Prophecy.is_of(self, year: Year) -> Bool {
  every good: Good {
    every day: Day { @truth(good, day) == fate.prices(year, good)[day] }
  }
}

// The future is the same as it was in `earlier`, and no band has widened at either end.
pub spec fn Prophecy.follows_from(self, earlier: Prophecy) -> Bool {
  every good: Good {
    every day: Day {
      @truth(good, day) == earlier.truth(good, day)
        and @band(good, day).low >= earlier.band(good, day).low
        and @band(good, day).high <= earlier.band(good, day).high
    }
  }
}

pub spec fn Prophecy.has_bands_of(self, other: Prophecy) -> Bool {
  every good: Good {
    every day: Day { @band(good, day) == other.band(good, day) }
  }
}

// Since `earlier`, that band has halved, and no other has changed.
pub spec fn Prophecy.has_halved(self, good: Good, day: Day, earlier: Prophecy) -> Bool {
  @band(good, day) == earlier.band(good, day).half_with(earlier.truth(good, day))
    and every other: Good {
      every date: Day {
        (other, date) == (good, day) or @band(other, date) == earlier.band(other, date)
      }
    }
}

// The two have the same date, bands and prices so far. Their futures may differ.
pub spec fn Prophecy.looks_like(self, other: Prophecy) -> Bool {
  @today == other.today and @has_bands_of(other) and every good: Good {
    every day: Day { day > @today or @truth(good, day) == other.truth(good, day) }
  }
}

// A past day keeps the band that it had when it arrived.
pub fn Prophecy.band(self, good: Good, day: Day) -> Band {
  claim result.low <= @truth(good, day) <= result.high

  @forecasts[position(good, day)].band
}

pub fn Prophecy.price_on(self, good: Good, day: Day) -> Price? {
  claim if day <= @today { result == @truth(good, day) } else { result is none }

  if day > @today { return none }
  @forecasts[position(good, day)].price
}

pub fn Prophecy.price_today(self, good: Good) -> Price {
  claim result == @truth(good, @today)

  @forecasts[position(good, @today)].price
}

// Receives one detail, which halves that band and no other.
pub fn Prophecy.sharpen(edit self, good: Good, day: Day) {
  claim @follows_from(old self) and @today == old @today
  claim @has_halved(good, day, old self)

  Forecast { price, band } = @forecasts[position(good, day)]
  @forecasts[position(good, day)] = Forecast { price, band: band.half_with(price) }
}

pub fn Prophecy.pass_fortnight(edit self) {
  proved require @today < last_day
  claim @follows_from(old self) and @today == old @today + 1
  claim @has_bands_of(old self)

  @today += 1
}
