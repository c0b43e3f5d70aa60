// One good's chart: its prices so far, and then a band for each day that the ball can see.
import browser
import ../calendar { Day, day_count }
import ../game { Game }
import ../goods { Good }
import ../lot { Deal }
import ../verdict { Verdict }
import ./paint { Color, Lettering, Sheet, cream, lilac, mint, mist, night, scatter }
import ./timeline { Timeline }

// Where a day's band is drawn, as fractions of the chart. Shapes glide to their places.
pub data Shape { center: F64, width: F64, low: F64, high: F64 }

pub fn shapes(game: Game, good: Good) -> List<Shape> {
  timeline = Timeline(game.today(), game.ball.amount(:reach))
  List.filled_by(day_count, day => {
    band = game.prophecy.band(good, day)
    Shape {
      center: timeline.center(day),
      width: timeline.width(day),
      low: level(good, band.low),
      high: level(good, band.high),
    }
  })
}

pub fn Shape.approach(edit self, goal: Shape, share: F64) {
  // Wherever a band glides from, it's never drawn narrower than it is.
  claim not (@low > goal.low or @high < goal.high)

  @center += (goal.center - @center) * share
  @width += (goal.width - @width) * share
  @low = min(@low + (goal.low - @low) * share, goal.low)
  @high = max(@high + (goal.high - @high) * share, goal.high)
}

fn level(good: Good, price: Int) -> F64 { F64(price) / F64(good.dearest) }

// The pixels over and under a chart's scale. There's room for a figure in each, and for the dates
// at the bottom. The lane passes these on to lane.css.
pub const top_margin = 20.0
pub const bottom_margin = 40.0

fn height_of(sheet: Sheet, share: F64) -> F64 {
  top_margin + (1.0 - share) * (sheet.height - top_margin - bottom_margin)
}

pub data Chart { sheet: Sheet, game: read Game, good: Good, shapes: [Shape] }

fn Chart.x(self, day: Day) -> F64 { @shapes[day].center * @sheet.width }
fn Chart.y(self, price: Int) -> F64 { height_of(@sheet, level(@good, price)) }
fn Chart.color(self) -> Color { paint.color_of(@good) }

data Area { left: F64, top: F64, width: F64, height: F64 }

fn Chart.area(self, day: Day) -> Area {
  shape = @shapes[day]
  width = min(shape.width * @sheet.width * 0.7, 84.0)
  top = height_of(@sheet, shape.high)
  Area { left: @x(day) - width / 2.0, top, width, height: height_of(@sheet, shape.low) - top }
}

pub fn Chart.draw(self) {
  @draw_scale()
  @draw_fog()
  for day in @game.today() + 1..=@game.horizon() { @draw_static(day) }
  if @game.is_licensed { @draw_customer() }
  @draw_break_even()
  for deal in @game.deals(@good) { @draw_ends(deal) }
  @draw_old_bands()
  @draw_prices()
  @draw_dates()
}

fn Chart.draw_scale(self) {
  for quarter in 0..=4 {
    price = @good.dearest * quarter / 4
    @sheet.box(0.0, @y(price), @sheet.width, 1.0, mist.css(opacity: 0.1))
    if quarter is 2 | 4 { @sheet.write("{price}", 14.0, @y(price), mist, size: 10) }
  }
}

// Clouds cover the days that are out of reach.
fn Chart.draw_fog(self) {
  for day in @game.horizon() + 1..min(@game.horizon() + 3, day_count) {
    radius = min(@shapes[day].width * @sheet.width * 0.6, @sheet.height * 0.34)
    for puff in 0..6 {
      phase = @sheet.time * 0.3 + scatter(day * 7 + puff + Int(@good) * 500) * 20.0
      y = height_of(@sheet, 0.1 + 0.13 * F64(puff))
      @sheet.glow(@x(day) + phase.sin() * radius * 0.6, y, radius, mist, 0.1)
    }
  }
}

// A band is filled like a picture that's still loading. Its blocks get finer as it narrows.
fn Chart.draw_static(self, day: Day) {
  Area { left, top, width, height } = @area(day)
  blur = max(@shapes[day].high - @shapes[day].low, 0.0).sqrt()
  block = 4.0 + 10.0 * level(@good, @game.prophecy.band(@good, day).size()).sqrt()
  columns = (width / block).round().to_int_clamped(1, 24)
  rows = (height / block).round().to_int_clamped(1, 24)
  (across, down) = (width / F64(columns), height / F64(rows))

  @sheet.box(left, top, width, height, @color().css(opacity: 0.62 - 0.55 * blur))
  @sheet.pen.fill_style = @color().css()
  for cell in 0..rows * columns {
    chance = scatter(cell + day * 601 + Int(@good) * 97)
    @sheet.pen.global_alpha = 0.13 + 0.12 * (@sheet.time * (0.6 + chance) + chance * 40.0).sin()
    @sheet.pen.fill_rect(
      left + F64(cell % columns) * across,
      top + F64(cell / columns) * down,
      across,
      down,
    )
  }

  @sheet.pen.global_alpha = 1
}

// A band's floor turns green once it guarantees a profit, and its top once it's a sure promise.
fn Chart.draw_ends(self, deal: Deal) {
  // The figures are the band's own ends, and an exact price is lettered once.
  spec told = @game.prophecy.band(@good, deal.due)
  claim Lettering.write.calls.map(call => call.args.text)
    == if told.low == told.high { ["{told.low}"] } else { ["{told.high}", "{told.low}"] }

  day = deal.due
  Area { left, top, width, height } = @area(day)
  band = @game.prophecy.band(@good, day)
  floor_color = if deal.worst() > 0 { mint } else { @color() }
  top_color = if Verdict.of_contract_on_offer(@game, @good, day) == :sure { mint } else { @color() }
  @sheet.box(left, top - 1.0, width, 2.0, top_color.css())
  @sheet.box(left, top + height - 1.0, width, 3.0, floor_color.css())
  if not band.is_exact() {
    @sheet.write("{band.high}", @x(day), @figure_y(deal, top, over_top), top_color)
  }

  @sheet.write("{band.low}", @x(day), @figure_y(deal, top + height, under_floor), floor_color)
}

// These are all in pixels, from a figure's middle.
const half_figure = F64(paint.text_size) / 2.0

// Any nearer, and the dark edge around a figure would touch a line that's 2 pixels thick, as the
// solid line and a band's top are.
const clearance = half_figure + paint.text_edge + 1.0

// Where a band's figures go, counting down from its ends. A floor is thicker than a top, so its
// figure is given 2 pixels more.
const over_top = -clearance
const under_floor = clearance + 2.0

// A figure goes just outside its end of the band, unless the solid line is there and would look
// like a minus sign. Then it goes inside the band if there's room, or else beyond the line.
fn Chart.figure_y(self, deal: Deal, end: F64, offset: F64) -> F64 {
  (solid, dashed) = (@y(@good.pays), @y(deal.unit_cost(deal.due)))
  outside = end + offset
  if not @game.is_licensed or (outside - solid).abs() >= clearance { return outside }
  outward = if offset < 0.0 { -clearance } else { clearance }
  inside = end - outward

  // The dashed line may touch a figure there, but not run through it.
  has_room = @area(deal.due).height >= 2.0 * clearance and (inside - dashed).abs() >= half_figure
  if has_room { inside } else { solid + outward }
}

// The solid line is the customer's price. It's lettered in the margin, where no band comes.
fn Chart.draw_customer(self) {
  claim Lettering.write.calls.map(call => call.args.text) == ["{@good.pays}p"]

  y = @y(@good.pays)
  @sheet.box(26.0, y - 1.0, @sheet.width - 26.0, 2.0, lilac.css(opacity: 0.85))
  @sheet.write("{@good.pays}p", 14.0, y, lilac, size: 11)
}

// The dashed line is today's price plus storage.
fn Chart.draw_break_even(self) {
  var points: List<(F64, F64)> = [(@x(@game.today()), @y(@game.prophecy.price_today(@good)))]
  for deal in @game.deals(@good) {
    area = @area(deal.due)
    y = @y(deal.unit_cost(deal.due))
    points.extend([(area.left, y), (area.left + area.width, y)])
  }

  @sheet.line(points, cream.css(opacity: 0.7), 1.2, dash: 4.0)
}

// What was foretold stays behind the price that came, so that the player can see it came true.
fn Chart.draw_old_bands(self) {
  for day in 0..=@game.today() {
    band = @game.prophecy.band(@good, day)
    if band.low == @good.cheapest and band.high == @good.dearest { continue }
    Area { left, top, width, height } = @area(day)
    @sheet.box(left, top - 1.0, width, height + 2.0, @color().css(opacity: 0.2))
  }
}

fn Chart.draw_prices(self) {
  claim Lettering.write.calls.map(call => call.args.text)
    == ["{@game.prophecy.truth(@good, @game.today())}p"]

  var points = List<(F64, F64)>()
  for day in 0..day_count {
    price = @game.prophecy.price_on(@good, day) else break
    points.push((@x(day), @y(price)))
  }

  @sheet.line(points, @color().css(), 1.6)
  for point in points { @sheet.disc(point.0, point.1, 2.4, @color().css()) }

  latest = @game.prophecy.price_today(@good)
  (x, y) = (@x(@game.today()), @y(latest))
  @sheet.glow(x, y, 20.0, @color(), 0.55)
  @sheet.disc(x, y, 6.0, night.css())
  @sheet.disc(x, y, 4.5, cream.css())

  // On a phone, the year's last price is too near the edge to be lettered right over its dot.
  @sheet.write("{latest}p", min(x, @sheet.width - 20.0), y - 14.0, cream, size: 13)
}

// The columns have their dates in markup. These are for the past, wherever there's room.
fn Chart.draw_dates(self) {
  y = @sheet.height - 12.0
  today_x = @x(@game.today())
  @sheet.write("Now", today_x, y, cream, size: 11)
  var free_from = 0.0
  for day in 0..@game.today() {
    if free_from <= @x(day) <= today_x - 48.0 {
      @sheet.write(calendar.date(day), @x(day), y, mist, size: 11)
      free_from = @x(day) + 64.0
    }
  }
}
