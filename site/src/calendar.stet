// There's a market every fortnight, from 1 January to 31 December. No year is a leap year.

pub const last_day = 26
pub const day_count = last_day + 1

// A market day, counted from the first of the year.
pub type Day = Int where 0 <= it <= last_day

// A year's number is also the seed of its prices.
pub type Year = Int where 1 <= it <= 9999, "Choose a year from 1 to 9999."

table Month | label: Str | length: Int {
  january   | "Jan"      | 31
  february  | "Feb"      | 28
  march     | "Mar"      | 31
  april     | "Apr"      | 30
  may       | "May"      | 31
  june      | "Jun"      | 30
  july      | "Jul"      | 31
  august    | "Aug"      | 31
  september | "Sep"      | 30
  october   | "Oct"      | 31
  november  | "Nov"      | 30
  december  | "Dec"      | 31
}

pub fn date(day: Day) -> Text {
  var days_left = day * 14
  for month in Month.all {
    if days_left < month.length { return "{days_left + 1} {month.label}" }
    days_left -= month.length
  }

  panic("the last market is on 31 December")
}

expect date(0) == "1 Jan"
expect date(3) == "12 Feb"
expect date(13) == "2 Jul"
expect date(last_day) == "31 Dec"
