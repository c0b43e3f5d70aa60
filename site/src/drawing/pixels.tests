// Reads a chart back from its pixels. The scale is worked out afresh here, and mustn't use
// chart.stet's, or one slip would move both.
import test_tabs { BrowserTab, TestColor, css }
import ../goods { Good }

pub fn canvas(good: Good) -> Text { css(".lane.{good.name} .plot canvas") }

// A chart's scale runs from its dearest price, 20 pixels below the top, to 0p, 40 above the bottom.
pub fn height_of_price(height: F64, good: Good, price: Int) -> F64 {
  20.0 + (height - 60.0) * F64(good.dearest - price) / F64(good.dearest)
}

// How far across its chart the middle of a day's button is.
pub fn column_of(tab: BrowserTab, good: Good, date: Str) -> F64 {
  button = tab.bounding_box("Sharpen {good.name} on {date}")
  button.x + button.width / 2.0 - tab.bounding_box(canvas(good)).x
}

pub fn color_at(tab: BrowserTab, good: Good, x: F64, price: Int) -> TestColor {
  height = tab.bounding_box(canvas(good)).height
  tab.color_at(canvas(good), x, height_of_price(height, good, price))
}

// Which of these prices are painted over, at one place across a chart.
pub fn painted(tab: BrowserTab, good: Good, x: F64, prices: [Int]) -> List<Int> {
  prices.filter(price => color_at(tab, good, x, price).a > 10)
}
