import time

test "the markets are a fortnight apart by a real calendar" {
  day = each(0..=last_day)
  real = time.Date.parse("2027-01-01")?.plus_days(14 * day) else panic("that's a real date")
  names = "Jan Feb Mar Apr May Jun Jul Aug Sep Oct Nov Dec".words().list()
  expect date(day) == "{real.day} {names[real.month - 1]}"
}
