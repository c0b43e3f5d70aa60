// These read the charts back from their pixels.
import test_tabs { BrowserTab, TestColor, css, wait }
import ../drawing/pixels { canvas, color_at, column_of, height_of_price, painted }
import ../game { Move }
import ../helpers {
  known, licence, open_game, open_licensed_game, open_rich_game, open_save, sharpen, text,
}
import ../save { Save }
import ../starts { idle_until, licensed }

with test_tabs

// A spot in one of wool's bands, off to one side of its figures.
fn spot_in(tab: BrowserTab, date: Str) -> F64 { column_of(tab, :wool, date) + 25.0 }

// Where to look for paint in a band of wool.
const wool_prices: List<Int> = [20, 110, 145, 180, 205, 245]

test "a band is drawn over just the prices that are possible, under its own button" {
  tab = open_rich_game()
  wait(2s)
  x = spot_in(tab, "26 Feb")
  expect painted(tab, :wool, x, wool_prices) == wool_prices
  sharpen(tab, "wool on 26 Feb")
  expect painted(tab, :wool, x, wool_prices) == [145, 180, 205, 245]
  sharpen(tab, "wool on 26 Feb")
  expect painted(tab, :wool, x, wool_prices) == [205, 245]
  sharpen(tab, "wool on 12 Feb")
  expect painted(tab, :wool, spot_in(tab, "12 Feb"), wool_prices) == [20, 110]
}

test "only a band that guarantees a profit has a green floor" {
  tab = open_rich_game()
  sharpen(tab, "wool on 26 Feb")
  sure = color_at(tab, :wool, spot_in(tab, "26 Feb"), 129)
  unsure = color_at(tab, :wool, spot_in(tab, "12 Feb"), 1)
  expect (sure.r, sure.g, sure.b) == (120, 235, 170)
  expect (unsure.r, unsure.g, unsure.b) == (130, 200, 255)
}

test "a band whose floor only breaks even isn't shown as sure" {
  // In 1782, a bale costs 30p on the first day, and 3p to store.
  tab = open_save(Save { year: 1782 })
  for _ in 0..3 { sharpen(tab, "wool on 15 Jan") }
  expect known(tab, "wool on 15 Jan") == "33–64p, could go either way"
  expect text(tab, "#clerk p") == "He won’t buy until a whole band is above its dashed line."
  floor = color_at(tab, :wool, spot_in(tab, "15 Jan"), 33)
  expect (floor.r, floor.g, floor.b) == (130, 200, 255)
}

// Wool's static is blue, so anything that's reddish in a band is the dashed line.
fn has_dash(tab: BrowserTab, x: F64, price: Int) -> Bool {
  [0.0, 2.0, 4.0, 6.0].any(offset => color_at(tab, :wool, x + offset, price).r > 190)
}

test "the dashed line rises with storage" {
  tab = open_game()
  tab.resize(1400, 1100)
  wait(1s)
  x = spot_in(tab, "29 Jan")
  expect has_dash(tab, x, 29) and not has_dash(tab, x, 23)
}

test "the customer's line has no gaps, and is drawn only with a licence" {
  tab = open_rich_game()
  sharpen(tab, "wool on 26 Feb")
  x = spot_in(tab, "26 Feb")
  expect color_at(tab, :wool, x, 88).a <= 10
  tab.click(licence)
  wait(1s)
  expect List
    .filled_by(10, offset => color_at(tab, :wool, x + F64(offset), 88))
    .all(ink => ink.a > 200)
  expect color_at(tab, :wool, x, 80).a <= 10 and color_at(tab, :wool, x, 96).a <= 10
  expect text(tab, ".customer")
    == "The innkeeper pays 22p | The bishop pays 44p | The navy pays 88p"
}

test "with a licence, a band that's all under the customer's price is a sure promise" {
  tab = open_rich_game()
  for _ in 0..2 { sharpen(tab, "wool on 12 Feb") }
  x = spot_in(tab, "12 Feb")
  expect known(tab, "wool on 12 Feb") == "1–64p, could go either way" and text(tab, ".pledge") == ""
  expect color_at(tab, :wool, x, 65).b > 240
  tab.click(licence)
  wait(1s)
  expect known(tab, "wool on 12 Feb") == "1–64p, sure promise"
  expect text(tab, ".pledge") == "sure promise" and text(tab, ".wool .pledge") == "sure promise"
  top = color_at(tab, :wool, x, 65)
  expect (top.r, top.g, top.b) == (120, 235, 170)
  expect color_at(tab, :wool, spot_in(tab, "26 Feb"), 256).b > 240
}

test "the words for a sure promise sit just over the solid line, in any window" {
  tab = open_licensed_game()
  for _ in 0..2 { sharpen(tab, "wool on 12 Feb") }
  for (across, down) in [(360, 700), (1280, 800), (1400, 1100)] {
    tab.resize(across, down)
    (chart, label) = (tab.bounding_box(canvas(:wool)), tab.bounding_box(css(".pledge")))
    solid_line = chart.y + height_of_price(chart.height, :wool, 88)
    expect 15.0 <= solid_line - (label.y + label.height) <= 18.0
  }
}

test "a band isn't marked as a sure promise while its detail is loading" {
  tab = open_licensed_game()
  sharpen(tab, "wool on 12 Feb")
  tab.click("Sharpen wool on 12 Feb")
  wait(500ms)
  expect known(tab, "wool on 12 Feb") == "1–128p, could go either way"
  expect text(tab, ".pledge, #clerk li") == "" and text(tab, ".queued") == "?"
}

test "with a licence, a band is called no profit only if a promise can't make one either" {
  // Candles cost 100p today, and will fetch 36p on 12 February and 49p on 26 February.
  tab = open_licensed_game()
  tab.click("A faster ball for 300p")
  sharpen(tab, "candles on 12 Feb")
  expect known(tab, "candles on 12 Feb") == "1–64p, could go either way"
  for _ in 0..3 { sharpen(tab, "candles on 26 Feb") }
  expect known(tab, "candles on 26 Feb") == "49–64p, no profit"
}

test "a band can be sure both ways" {
  // On 12 March wool costs 28p.
  asks = List.filled(3, Move.ask(:wool, 6))
  tab = open_save(Save { moves: idle_until("12 Mar", earlier: licensed) + asks })
  expect known(tab, "wool on 26 Mar") == "33–64p, sure profit, sure promise"
}

test "today's price is drawn inside the band that foretold it" {
  tab = open_game()
  sharpen(tab, "wool on 15 Jan")
  tab.click("Next market")
  wait(2s)
  expect tab.attribute(canvas(:wool), "aria-label") == "Prices of wool so far: 23p, 64p"

  // The first two days are 7.5% and 15.5% of the way across.
  width = tab.bounding_box(canvas(:wool)).width
  expect color_at(tab, :wool, width * 0.075, 23) == TestColor { r: 130, g: 200, b: 255, a: 255 }
  expect color_at(tab, :wool, width * 0.155, 64) == TestColor { r: 250, g: 240, b: 220, a: 255 }
  expect painted(tab, :wool, width * 0.155, wool_prices) == [20, 110]
}

// chart.tests reads the figures on their way to the canvas, and this sees that they get there.
test "a band's figures are inked in its color, over and under it" {
  tab = open_game()
  wait(1s)
  x = column_of(tab, :wool, "15 Jan")
  height = tab.bounding_box(canvas(:wool)).height
  for y in [11.0, height - 30.0] {
    inked = List.filled_by(60, spot => {
      tab.color_at(canvas(:wool), x - 5.0 + F64(spot % 10), y - 3.0 + F64(spot / 10))
    })

    expect inked.any(ink => ink.a > 200 and ink.b > 200 and ink.r < 140)
  }
}
