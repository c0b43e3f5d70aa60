test "six details find the price of onions" {
  // In 1750, onions fetch 28p on 15 January.
  var prophecy = Prophecy(1750), seen = List<Text>()
  for _ in 0..7 {
    seen.push(prophecy.band(:onions, 1).text())
    prophecy.sharpen(:onions, 1)
  }

  expect seen == ["1–64p", "1–32p", "17–32p", "25–32p", "25–28p", "27–28p", "28p"]
  expect prophecy.band(:onions, 2).text() == "1–64p"
  expect prophecy.band(:candles, 1).text() == "1–128p"
}

test "a price is hidden until its day" {
  var prophecy = Prophecy(1750)
  expect prophecy.price_today(:wool) == 23
  expect prophecy.price_on(:wool, 1) is none
  prophecy.pass_fortnight()
  expect prophecy.price_today(:wool) == 64
  expect prophecy.price_on(:wool, 0) == 23
}

test "a band halves exactly, down to the fated price" (year: Year, good: Good, day: Day) {
  var prophecy = Prophecy(year)
  while not prophecy.band(good, day).is_exact() {
    size = prophecy.band(good, day).size()
    prophecy.sharpen(good, day)
    expect prophecy.band(good, day).size() * 2 == size
  }

  expect prophecy.band(good, day).low == fate.prices(year, good)[day]
}
