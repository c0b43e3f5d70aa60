// Saves, records and challenges between friends all rely on a year keeping its prices. These are
// the prices that the game was published with, so if a test here fails, mend the code.
import codec
import sha256 { Sha256 }

test "1750 has the prices that it was published with" {
  expect prices(1750, :onions) == [
    10, 28, 22, 19, 23, 59, 20, 22, 28, 31, 25, 47, 19, 15, 16, 16, 8, 20, 17, 19, 10, 63, 15, 19,
    19, 10, 10,
  ]
  expect prices(1750, :candles) == [
    17, 33, 100, 36, 49, 27, 36, 26, 11, 26, 74, 19, 15, 19, 22, 40, 47, 51, 31, 22, 122, 24, 25,
    57, 63, 40, 47,
  ]
  expect prices(1750, :wool) == [
    23, 64, 60, 62, 250, 28, 54, 31, 58, 47, 185, 90, 58, 46, 58, 80, 48, 55, 77, 95, 86, 253, 93,
    70, 50, 37, 54,
  ]
}

test "every price of every year is as it was published" {
  var fingerprint = Sha256()
  for year in 1..=9999 {
    for good in Good.all {
      var bytes = List<u8>()
      for price in prices(year, good) { bytes.put_be16(u16(price)) }
      fingerprint.add(bytes)
    }
  }

  expect codec.hex(fingerprint.digest())
    == "0daed54b435b51ca197c55ed9f6fbb295407e00762b46a503a5ce2f68aef6e9f"
}
