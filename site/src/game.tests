// In 1750, the first five prices are these.
//   Onions   12 26 22  20 38
//   Candles  29 38 70  36 45
//   Wool     58 65 63 158 63

fn played(moves: [Move]) -> Game {
  var game = Game(1750)
  for move in moves { expect game.play(move) }
  game
}

fn is_refused(move: Move, earlier: [Move] = []) -> Bool {
  var game = played(earlier)
  not game.play(move)
}

test "the ball gives four details a fortnight, and unused ones are lost" {
  four = List.filled(4, Move.ask(:wool, 1))
  expect is_refused(:ask(:onions, 1), earlier: four)
  expect played([:ask(:wool, 1)]).details_left == 3
  expect played([:ask(:wool, 1), :next_market]).details_left == 4
}

test "no detail is spent on today, on a day out of reach, or on a known price" {
  expect is_refused(:ask(:onions, 0)) and is_refused(:ask(:onions, 4))
  ask = Move.ask(:onions, 3)
  expect is_refused(ask, earlier: [ask, ask, ask, ask, :next_market, ask])
}

test "a lot is paid for with its storage, and sold on its day" {
  expect played([:buy(:candles, 2, 5)]).books.purse == 45
  expect played([:buy(:candles, 2, 5), :next_market]).books.purse == 45
  books = played([:buy(:candles, 2, 5), :next_market, :next_market]).books
  expect books.purse == 395 and books.lots.is_empty()
  expect books.sales.map(sale => sale.profit()) == [195]
}

test "selling early refunds the storage that's left" {
  expect played([:buy(:wool, 3, 2), :next_market, :sell(0)]).books.purse == 208
  expect played([:buy(:wool, 3, 2), :sell(0)]).books.purse == 200
  expect is_refused(:sell(0)) and is_refused(:sell(-1))
}

test "a purchase is limited by the purse and by the market's supply" {
  expect is_refused(:buy(:onions, 1, 16))
  rich: List<Move> = [:buy(:onions, 1, 15), :next_market, :buy(:candles, 2, 10), :next_market]
  expect played(rich).books.purse == 705
  expect is_refused(:buy(:wool, 3, 7), earlier: rich)
  expect is_refused(:buy(:wool, 4, 3), earlier: rich + [:buy(:wool, 3, 4)])
  expect not is_refused(:buy(:wool, 4, 6), earlier: rich + [:buy(:wool, 3, 4), :sell(0)])
}

test "the year ends after 26 fortnights" {
  year = List.filled(26, Move.next_market)
  expect played(year).is_over() and not played(year[1..]).is_over()
  expect is_refused(:next_market, earlier: year)
}

test "the clerk does nothing until a band guarantees a profit" {
  expect played([]).clerk_plan().is_empty()
  expect played(List.filled(26, Move.next_market)).books.purse == 200

  // Wool is known to fetch 33p to 96p, so it might lose.
  expect played([:ask(:wool, 1)]).clerk_plan().is_empty()
}

test "the clerk buys when the market closes, and sells on the day" {
  books = played([:ask(:onions, 1), :next_market]).books
  expect books.purse == 200 - 15 * 13 + 15 * 26
  expect books.sales.map(sale => (sale.trader(), sale.profit())) == [(:clerk, 195)]
}

test "the clerk has only the money that the player leaves" {
  plan = played([:ask(:onions, 1), :ask(:wool, 3), :buy(:candles, 1, 4)]).clerk_plan()
  expect plan.map(lot => lot.deal.good.amount(lot.quantity)) == ["6 sacks of onions"]
  expect played([:ask(:onions, 1), :instruct(:rest)]).clerk_plan().is_empty()
}

test "a clerk's lot that's sold early counts as the player's trade" {
  books = played([:ask(:wool, 3), :next_market, :next_market, :sell(0)]).books
  expect books.sales.map(sale => (sale.trader(), sale.profit())) == [(:player, -2)]
}
