// These read back what the page letters on its canvases, and what it shows of a loading detail.
import browser
import test_tabs { BrowserTab, TestColor, css, open_blank_tab, wait }
import ../calendar { Year, date, last_day }
import ../fate
import ../game { Move }
import ../helpers {
  hear_save, known, licence, miss_save, open_game, open_rich_game, open_save, sharpen, text,
}
import ../save { Save }
import ../starts { idle_until, licensed, rich }
import ./pixels { canvas, column_of, height_of_price, painted }

data Listener {}

Listener is Lettering {
  fn write(self, _pen: CanvasRenderingContext2D, _text: Str, _x: F64, _y: F64) {}
}

with test_tabs, Lettering = Listener {}

data Label { pen: CanvasRenderingContext2D, text: Text, x: Int, y: Int }

fn pixel(place: F64) -> Int {
  place.round().to_int() else panic("{place} isn't on a canvas")
}

// Each thing that's lettered on any canvas in the next few frames, once.
fn listen() -> List<Label> {
  earlier = Lettering.write.calls.size
  wait(250ms)
  heard_since(earlier)
}

fn heard_since(earlier: Int) -> List<Label> {
  var labels = List<Label>()
  for call in Lettering.write.calls[earlier..] {
    heard = call.args
    label = Label { pen: heard.pen, text: heard.text, x: pixel(heard.x), y: pixel(heard.y) }
    if not labels.has(label) { labels.push(label) }
  }

  labels
}

// Every figure on a chart but its scale's, from left to right, as in "10p | 1 to 64 | 28". Each has
// to be beside the height of its price, and a band's have to be under its own button, by an end
// that's drawn.
fn figures(tab: BrowserTab, labels: [Label], good: Good) -> Text {
  // The charts are drawn in the goods' order, and each says "Now" once.
  now = labels.filter(label => label.text == "Now")[Int(good)]
  chart = tab.bounding_box(canvas(good))
  buttons = css(".lane.{good.name} button.day")
  var columns: List<Int> = [now.x]
  if tab.count(buttons) > 0 {
    columns += tab.bounding_boxes(buttons).map(box => pixel(box.x + box.width / 2.0 - chart.x))
  }

  var found = List.filled(columns.size, List<Text>()), scale = List<Int>()
  for label in labels.filter(label => label.pen == now.pen).sorted_by(label => -label.y) {
    // The dates are along the bottom.
    if label.y == now.y and label.x <= now.x { continue }
    price = label.text.replace("p", "").to_int() else panic("{label.text} isn't a price")
    y = height_of_price(chart.height, good, price)
    above = pixel(y) - label.y
    if label.x < 20 {
      expect above.abs() <= 1
      scale.push(price)
      continue
    }

    column = columns.find_where(x => (x - label.x).abs() <= 1)
      else panic("{label.text} is in no day's column")
    is_floor = column > 0 and found[column].is_empty()
    expect 8 <= (if is_floor { -above } else { above }) <= 15
    expect tab.color_at(canvas(good), F64(label.x), y).a == 255
    found[column].push(label.text)
  }

  expect scale == [good.dearest / 2, good.dearest]
  found.map(column => column.join(" to ")).join(" | ")
}

test "a chart letters today's price, and both ends of each band" {
  tab = open_game()
  expect figures(tab, listen(), :onions) == "10p | 1 to 64 | 1 to 64"
  sharpen(tab, "onions on 15 Jan")
  expect figures(tab, listen(), :onions) == "10p | 1 to 32 | 1 to 64"
  sharpen(tab, "onions on 15 Jan")
  labels = listen()
  expect figures(tab, labels, :onions) == "10p | 17 to 32 | 1 to 64"
  expect figures(tab, labels, :candles) == "17p | 1 to 128 | 1 to 128"
  expect figures(tab, labels, :wool) == "23p | 1 to 256 | 1 to 256"
}

test "a band that's down to one price letters it once" {
  asks = List.filled(6, Move.ask(:onions, 4))
  tab = open_save(Save { moves: rich + [:improve(:speed), :improve(:speed)] + asks })
  expect figures(tab, listen(), :onions) == "22p | 1 to 64 | 23"
}

// The prices that the charts letter in their margins, each of which has to be at its own height.
fn customer_prices(tab: BrowserTab) -> List<Text> {
  labels = listen()
  var found = List<Text>()
  for good in Good.all {
    pen = labels.filter(label => label.text == "Now")[Int(good)].pen
    height = tab.bounding_box(canvas(good)).height
    for label in labels.filter(label => label.pen == pen and label.x < 20) {
      price = label.text.strip_suffix("p")?.to_int() else continue
      expect (pixel(height_of_price(height, good, price)) - label.y).abs() <= 1
      found.push("{good.name} {label.text}")
    }
  }

  found
}

test "with a licence, each chart letters its customer's price" {
  tab = open_rich_game()
  expect customer_prices(tab).is_empty()
  tab.click(licence)
  expect customer_prices(tab) == ["onions 22p", "candles 44p", "wool 88p"]
}

// The wool chart's figures that are in a day's column, from the top down.
fn wool_figures(tab: BrowserTab, labels: [Label], day: Str) -> List<Label> {
  pen = labels.filter(label => label.text == "Now")[Int(Good.wool)].pen
  x = pixel(column_of(tab, :wool, day))
  labels.filter(label => label.pen == pen and (label.x - x).abs() <= 1).sorted_by(label => label.y)
}

test "the solid line never runs into a band's figure, which stays by its own end" {
  set_time_limit(240s)

  // Wool will fetch 62p on 12 February and 250p on 26 February, and the navy pays 88p.
  (day, due, details, ends) = each(
    ("12 Feb", 3, 1, "128 1"),
    ("12 Feb", 3, 2, "64 1"),
    ("12 Feb", 3, 3, "64 33"),
    ("12 Feb", 3, 5, "64 57"),
    ("26 Feb", 4, 1, "256 129"),
  )

  asks = List.filled(details, Move.ask(:wool, due))
  tab = open_save(Save { moves: licensed + [:improve(:speed)] + asks })
  for (across, down) in [(360, 700), (1280, 720), (1400, 1100)] {
    tab.resize(across, down)
    height = tab.bounding_box(canvas(:wool)).height
    found = wool_figures(tab, listen(), day)
    expect found.map(label => label.text).join(" ") == ends
    expect found[1].y - found[0].y >= 12
    for label in found {
      price = label.text.to_int() else panic("{label.text} isn't a price")
      expect (F64(label.y) - height_of_price(height, :wool, 88)).abs() >= 8.5
      expect (F64(label.y) - height_of_price(height, :wool, price)).abs() <= 29.0
    }
  }
}

test "all year, the figures are the day's true price and the bands that the buttons describe" {
  set_time_limit(480s)
  tab = open_save(Save { moves: rich + [:improve(:speed), :improve(:reach)] })
  for today in 2..=last_day {
    tab.press("s")

    // A hidden tab draws nothing, which makes the wait much cheaper.
    tab.hide()
    wait(4s)
    tab.show()
    labels = listen()
    for good in Good.all {
      var expected: List<Text> = ["{fate.prices(1750, good)[today]}p"]
      for day in today + 1..=min(today + 3, last_day) {
        band = known(tab, "{good.name} on {date(day)}") else panic("no band")
        expected.push(band.cut('p').0.replace("–", " to "))
      }

      expect figures(tab, labels, good) == expected.join(" | ")
    }

    tab.press("n")
  }
}

// Where to look for paint in a band of candles.
const candle_prices: List<Int> = [1, 10, 45, 60, 68, 110, 128]

test "a band is drawn and lettered as it was until its detail has arrived" {
  tab = open_game()
  x = column_of(tab, :candles, "29 Jan")
  tab.click("Sharpen candles on 29 Jan")
  wait(250ms)
  expect figures(tab, listen(), :candles) == "17p | 1 to 128 | 1 to 128"
  expect painted(tab, :candles, x, candle_prices) == candle_prices
  expect text(tab, ".queued") == "?"
  wait(2s)
  expect figures(tab, listen(), :candles) == "17p | 1 to 128 | 65 to 128"
  expect painted(tab, :candles, x, candle_prices) == [68, 110, 128]
}

// What every canvas letters, and a grid of its pixels, while three details are loading.
fn canvases_while_loading(year: Year) -> (List<(Text, Int, Int)>, List<TestColor>) {
  tab = open_blank_tab(browser: "{year}")
  tab.set_frame_rate(4)
  tab.set_reduced_motion(true)
  hear_save(tab, Save { year })
  tab.visit("/")
  tab.click("Sharpen candles on 29 Jan")
  tab.click("Let her choose")
  labels = (listen() + listen()).map(label => (label.text, label.x, label.y))
  var colors = List<TestColor>()
  for target in Good.all.map(good => canvas(good)) + [css(".tent canvas")] {
    box = tab.bounding_box(target)
    for spot in 0..24 * 24 {
      (across, down) = (F64(spot % 24) / 24.0, F64(spot / 24) / 24.0)
      colors.push(tab.color_at(target, box.width * across, box.height * down))
    }
  }

  expect text(tab, ".queued") == "? | ? | ?"
  tab.close()
  (labels, colors)
}

test "no canvas gives a detail away before it has loaded" {
  set_time_limit(240s)

  // These years open at the same prices, but candles fetch 100p on 29 January in one, and 24p in
  // the other.
  (one, other) = (canvases_while_loading(1750), canvases_while_loading(2888))
  expect one.0.any(label => label.0 == "17p") and one.1.any(color => color.a == 255)
  expect one.0 == other.0
  expect one.1 == other.1
}

// Each thing that the charts letter, once, in every frame from these steps until a little later.
fn listen_through(tab: BrowserTab, steps: fn()) -> List<Label> {
  tab.set_frame_rate(30)
  earlier = Lettering.write.calls.size
  steps()
  wait(100ms)
  tab.set_frame_rate(4)
  heard_since(earlier)
}

fn at_rest(tab: BrowserTab) -> List<Label> {
  tab.hide()
  wait(3s)
  tab.show()
  listen()
}

// Every frame shows either the old game's charts or the new one's, and nothing in between.
fn cuts_straight_over(tab: BrowserTab, steps: fn()) -> Bool {
  before = at_rest(tab)
  during = listen_through(tab, steps)
  after = at_rest(tab)
  after.all(label => during.has(label))
    and during.all(label => before.has(label) or after.has(label))
}

test "a year that's started again has its own bands from the first frame, in every tab" {
  set_time_limit(120s)
  tab = open_game()
  sharpen(tab, "candles on 29 Jan")
  starter = if each(false, true) { open_game() } else { tab }
  starter.click("New year")
  starter.type("Year", "1750")
  expect cuts_straight_over(tab, () => starter.click("Start"))
  if starter != tab { starter.close() }
  x = column_of(tab, :candles, "29 Jan")
  expect figures(tab, listen(), :candles) == "17p | 1 to 128 | 1 to 128"
  expect painted(tab, :candles, x, candle_prices) == candle_prices
}

test "a year that's played again has each band over its own date from the first frame" {
  set_time_limit(120s)
  tab = open_save(Save { moves: idle_until("31 Dec", earlier: rich) })
  expect cuts_straight_over(tab, () => tab.click("Play 1750 again"))
  labels = listen()
  expect figures(tab, labels, :onions) == "10p | 1 to 64 | 1 to 64"
  expect figures(tab, labels, :candles) == "17p | 1 to 128 | 1 to 128"
  expect figures(tab, labels, :wool) == "23p | 1 to 256 | 1 to 256"
}

// None of these is another played on, though some have its moves, or bands that are inside its own.
const other_games: List<Save> = [
  Save { moves: [:ask(:wool, 1)], has_hindsight: false },
  Save { year: 1751, moves: [:ask(:wool, 1), :ask(:wool, 1)], has_hindsight: false },
  Save { moves: [:ask(:wool, 1), :next_market], has_hindsight: true },
  Save {
    moves: [:buy(:onions, 1, 1), :ask(:wool, 1), :next_market, :next_market],
    has_hindsight: true,
  },
  Save { moves: [:ask(:wool, 2)], has_hindsight: true },
]

test "whichever game takes another's place, no frame has anything of the old one" {
  set_time_limit(240s)
  first = each(0..other_games.size)
  tab = open_game()
  for second, save in other_games {
    if second == first { continue }
    hear_save(tab, other_games[first])
    expect cuts_straight_over(tab, () => hear_save(tab, save))
  }
}

test "a tab that's behind cuts straight to the game that it has missed" {
  tab = open_save(other_games[0])
  miss_save(tab, other_games[4])
  expect cuts_straight_over(tab, () => tab.press("n"))
  expect known(tab, "wool on 15 Jan") == "1–256p, could go either way"
}

test "a band glides in from outside as a detail narrows it, in this tab or another" {
  set_time_limit(120s)
  (fresh, bought) = (Save {}, Save { moves: [:buy(:onions, 1, 1)], has_hindsight: false })
  (save, how) = each((fresh, "here"), (bought, "here"), (fresh, "there"), (bought, "after an undo"))
  tab = open_save(save)
  if how == "here" {
    tab.click("Sharpen candles on 29 Jan")
    wait(750ms)
  }

  during = listen_through(tab, () => {
    if how != "here" {
      hear_save(tab, Save { moves: [:ask(:candles, 2)], has_hindsight: false })
    }

    wait(100ms)
  })

  floor = at_rest(tab).first_where(label => label.text == "65") else panic("no floor")
  heights = during.filter(label => label.text == "65").map(label => label.y)
  expect heights.size >= 3 and heights.all(y => y > floor.y)
}

test "with reduced motion, a band is in its new place in the first frame after its detail" {
  tab = open_game()
  tab.set_reduced_motion(true)
  tab.set_frame_rate(30)
  x = column_of(tab, :candles, "29 Jan")
  tab.click("Sharpen candles on 29 Jan")
  wait(750ms)
  expect painted(tab, :candles, x, [45, 52, 68, 110]) == [45, 52, 68, 110]
  earlier = Lettering.write.calls.size
  while not heard_since(earlier).any(label => label.text == "65") { wait(10ms) }
  expect painted(tab, :candles, x, [45, 52, 68, 110]) == [68, 110]
}
