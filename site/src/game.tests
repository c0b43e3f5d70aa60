import ./fate
import ./seer
import ./starts { idle_until, licensed, rich }
import ./steps { Step }

fn played(moves: [Move]) -> Game {
  var game = Game(1750)
  for move in moves { expect game.play(move) }
  game
}

fn is_refused(move: Move, earlier: [Move] = []) -> Bool {
  var game = played(earlier)
  not game.play(move)
}

test "the ball gives three details a fortnight, and unused ones are lost" {
  three = List.filled(3, Move.ask(:wool, 1))
  expect is_refused(:ask(:onions, 1), earlier: three)
  expect played([:ask(:wool, 1)]).details_left == 2
  expect played([:ask(:wool, 1), :next_market]).details_left == 3
}

test "no detail is spent on today, on a day out of reach, or on a known price" {
  expect is_refused(:ask(:onions, 0)) and is_refused(:ask(:onions, 3))
  ask = Move.ask(:onions, 4)
  known = rich + [:improve(:speed), :improve(:speed), ask, ask, ask, ask, ask, ask]
  expect played(known).details_left == 1 and is_refused(ask, earlier: known)
}

test "a lot is paid for with its storage, and sold on its day" {
  expect played([:buy(:candles, 2, 5)]).books.purse == 105
  expect played([:buy(:candles, 2, 5), :next_market]).books.purse == 105
  books = played([:buy(:candles, 2, 5), :next_market, :next_market]).books
  expect books.purse == 605 and books.lots.is_empty()
  expect books.sales.map(sale => sale.profit()) == [405]
}

test "selling early refunds the storage that's left" {
  expect played([:buy(:wool, 2, 2), :next_market, :sell(0)]).books.purse == 276
  expect played([:buy(:wool, 2, 2), :sell(0)]).books.purse == 200
  expect is_refused(:sell(0)) and is_refused(:sell(-1))
}

test "a purchase is limited by the purse, the market's supply and the ball's reach" {
  expect is_refused(:buy(:onions, 1, 19)) and is_refused(:buy(:onions, 3, 1))
  expect played(rich).books.purse == 1010
  expect is_refused(:buy(:wool, 3, 7), earlier: rich)
  expect is_refused(:buy(:wool, 4, 3), earlier: rich + [:buy(:wool, 3, 4)])
  expect not is_refused(:buy(:wool, 4, 6), earlier: rich + [:buy(:wool, 3, 4), :sell(0)])
}

test "the year ends after 26 fortnights" {
  year = List.filled(26, Move.next_market)
  expect played(year).is_over() and not played(year[1..]).is_over()
  expect is_refused(:next_market, earlier: year)
  expect is_refused(:improve(:reach), earlier: idle_until("31 Dec", earlier: rich))
}

test "the clerk does nothing until a band guarantees a profit" {
  expect played([]).clerk_plan().is_empty()
  expect played(idle_until("31 Dec")).books.purse == 200

  // Wool is known to fetch 1p to 128p, so it might lose.
  expect played([:ask(:wool, 1)]).clerk_plan().is_empty()
}

test "the clerk buys when the market closes, and sells on the day" {
  books = played([:ask(:onions, 1), :ask(:onions, 1), :next_market]).books
  expect books.purse == 200 - 18 * 11 + 18 * 28
  expect books.sales.map(sale => (sale.trader(), sale.profit())) == [(:clerk, 306)]
}

fn shopping(moves: [Move]) -> List<Text> {
  played(moves).clerk_plan().map(lot => lot.deal.good.amount(lot.quantity))
}

test "the clerk has only the money and the stock that the player leaves" {
  asks: List<Move> = [:ask(:onions, 1), :ask(:onions, 1), :ask(:candles, 2)]
  expect shopping(asks) == ["10 crates of candles"]
  expect shopping(asks + [:buy(:wool, 1, 2)]) == ["7 crates of candles", "1 sack of onions"]
  expect shopping(asks + [:buy(:candles, 1, 9)]) == ["1 crate of candles", "1 sack of onions"]
  expect shopping(asks + [:buy(:candles, 1, 10)]) == ["1 sack of onions"]
  expect shopping(asks + [:instruct(:rest)]).is_empty()
}

test "the clerk's orders stand from one market to the next" {
  orders = each(Orders.all)
  later =
    idle_until("29 Jan", earlier: [:buy(:candles, 2, 10)]) + [:improve(:speed), :ask(:wool, 4)]
  expect played([:instruct(orders)] + later).orders == orders
}

test "a resting clerk passes up a sure profit at a later market" {
  later: List<Move> = [:next_market, :ask(:candles, 2), :next_market]
  expect played(later).books.purse == 530
  expect played([:instruct(:rest)] + later).books.purse == 200
}

test "a clerk's lot that's sold early counts as the player's trade" {
  books = played([:ask(:candles, 2), :next_market, :sell(0)]).books
  expect books.sales.map(sale => (sale.trader(), sale.profit())) == [(:player, 150)]
}

test "an improvement is paid for, and works at once" {
  faster = played(rich + [:ask(:wool, 3), :improve(:speed)])
  expect (faster.books.purse, faster.details_left, faster.horizon()) == (710, 4, 4)
  further = played(rich + [:improve(:reach)])
  expect (further.books.purse, further.details_left, further.horizon()) == (810, 3, 5)
}

// These leave 3,224p on 26 February.
const richer: List<Move> = rich + [:buy(:wool, 4, 6), :next_market, :buy(:wool, 4, 6), :next_market]

fn details_given(take game: Game) -> Int {
  var given = 0
  while seer.blurriest(game) is some(question) {
    expect game.play(:ask(question.good, question.day))
    given += 1
  }

  given
}

test "faster balls give 5, 7 and 10 details a fortnight, for 300p, 500p and 700p" {
  (level, details, spent) = each((0, 3, 0), (1, 5, 300), (2, 7, 800), (3, 10, 1500))
  moves = richer + List.filled(level, Move.improve(:speed))
  expect played(moves).books.purse == 3224 - spent
  expect details_given(played(moves)) == details
  expect details_given(played(moves + [:next_market])) == details
  expect is_refused(:improve(:speed), earlier: moves) == (level == 3)
}

test "longer reaches see 3, 4 and 6 markets ahead, for 200p, 350p and 500p" {
  (level, ahead, spent) = each((0, 2, 0), (1, 3, 200), (2, 4, 550), (3, 6, 1050))
  moves = richer + List.filled(level, Move.improve(:reach))
  expect played(moves).books.purse == 3224 - spent
  expect not is_refused(:ask(:wool, 4 + ahead), earlier: moves)
  expect is_refused(:ask(:wool, 5 + ahead), earlier: moves)
  expect is_refused(:improve(:reach), earlier: moves) == (level == 3)
}

test "only profits that are in the purse can buy an improvement" {
  expect is_refused(:improve(:speed)) and is_refused(:improve(:reach))
  expect played(rich).books.spare() == 810
  expect played(rich + [:buy(:wool, 3, 3)]).books.spare() == 810
  expect played(rich + [:buy(:wool, 3, 6)]).books.spare() == 632
}

test "a licence is paid for from profits, once, and not after the year's end" {
  expect is_refused(:buy_licence) and is_refused(:buy_licence, earlier: licensed)
  books = played(licensed).books
  expect (books.purse, books.spare(), books.invested) == (710, 510, 300)

  // These leave 460p in the purse, but only 260p to spare.
  expect is_refused(:buy_licence, earlier: rich + [:improve(:reach), :improve(:reach)])

  expect not is_refused(:buy_licence, earlier: idle_until("17 Dec", earlier: rich))
  expect is_refused(:buy_licence, earlier: idle_until("31 Dec", earlier: rich))
}

test "a promise needs a licence, a later day within reach, and its deposit" {
  expect is_refused(:promise(:onions, 1, 1)) and is_refused(:promise(:onions, 3, 1), earlier: rich)
  expect is_refused(:promise(:onions, 2, 1), earlier: licensed)
  expect is_refused(:promise(:onions, 5, 1), earlier: licensed)
  expect is_refused(:promise(:wool, 3, 5), earlier: licensed)
  expect played(licensed + [:promise(:wool, 3, 4)]).books.purse == 38
}

test "the customers want 20 sacks, 10 crates and 6 bales for any one day" {
  (good, wants) = each((Good.onions, 20), (Good.candles, 10), (Good.wool, 6))
  moves = richer + [:buy_licence, :promise(good, 5, wants - 1), :promise(good, 6, 1)]
  expect is_refused(:promise(good, 5, 2), earlier: moves)
  expect not is_refused(:promise(good, 5, 1), earlier: moves)
}

test "each detail returns the deposit that it frees, and the day returns the rest" {
  promised = licensed + [:instruct(:rest), :promise(:wool, 3, 4)]
  ask = Move.ask(:wool, 3)
  expect played(promised + [:ask(:wool, 4)]).books.purse == 38
  expect played(promised + [ask]).books.purse == 550
  expect played(promised + [ask, ask]).books.purse == 710
  books = played(promised + List.filled(each(0, 1, 2), ask) + [:next_market]).books
  expect (books.purse, books.profit_by(:player)) == (814, 104)
  expect books.promises.is_empty() and books.lots.is_empty() and books.for_sale(:wool, 3) == 6
}

test "a promise that loses is paid for from its deposit" {
  books = played(licensed + [:promise(:wool, 4, 4), :next_market, :next_market]).books
  expect (books.purse, books.spare()) == (62, 0)
  expect books.deliveries.map(kept => (kept.price, kept.profit())) == [(250, -648)]
}

test "a deposit can't be spent, but isn't a loss" {
  expect played(licensed + [:promise(:onions, 3, 5)]).books.spare() == 500
  expect played(licensed + [:promise(:onions, 3, 1)]).books.spare() == 510
  expect is_refused(:improve(:reach), earlier: licensed + [:promise(:wool, 3, 4)])
  expect is_refused(:buy(:wool, 3, 1), earlier: licensed + [:promise(:wool, 3, 4)])
}

test "a promise can be taken back only at the market where it was made" {
  promised = licensed + [:promise(:onions, 4, 5), :promise(:wool, 4, 1)]
  expect played(promised + [:take_back(0)]).books.purse == 710 - 168
  expect played(promised + [:ask(:onions, 4), :take_back(1), :take_back(0)]).books
    == played(licensed).books
  expect is_refused(:take_back(0), earlier: promised + [:next_market])
  expect is_refused(:take_back(each(-1, 2)), earlier: promised)
}

fn promising(moves: [Move]) -> List<Text> {
  played(moves).clerk_promises().map(promise => {
    "{promise.contract.good.amount(promise.quantity)} for day {promise.contract.due}"
  })
}

test "the clerk promises what the player leaves, for every sure band, even with no money" {
  twice: List<Move> = [:ask(:wool, 3), :ask(:wool, 3)]
  expect promising(rich + twice).is_empty() and promising(licensed + twice[1..]).is_empty()
  expect promising(licensed + twice) == ["6 bales of wool for day 3"]
  expect promising(licensed + twice + [:promise(:wool, 3, 4)]) == ["2 bales of wool for day 3"]
  expect promising(licensed + twice + [:promise(:wool, 3, 6)]).is_empty()
  expect promising(licensed + twice + [:instruct(:rest)]).is_empty()

  // Candles will fetch 27p on day 5, and wool 28p.
  spent: List<Move> = [:improve(:speed), :improve(:reach), :buy(:onions, 3, 9)]
  asks: List<Move> = [:ask(:candles, 5), :ask(:candles, 5), :ask(:wool, 5), :ask(:wool, 5)]
  expect played(licensed + spent + asks).books.purse == 3
  expect promising(licensed + spent + asks)
    == ["10 crates of candles for day 5", "6 bales of wool for day 5"]
}

test "a promise of the clerk's is binding, and isn't made twice" {
  moves = licensed + [:improve(:reach), :ask(:wool, 5), :ask(:wool, 5), :next_market]
  expect played(moves).books.promises.size == 1 and promising(moves).is_empty()
  expect is_refused(:take_back(0), earlier: moves)
  expect played(moves + [:next_market, :next_market]).books.profit_by(:clerk) == 810 + 6 * (88 - 28)
}

test "every sale is at the fated price, and no market is oversold" (year: Year, steps: List<Step>) {
  var game = Game(year)
  while not game.is_over() {
    for step in steps {
      for move in step.moves(game.today()) { _ = game.play(move) }
    }

    _ = game.play(:next_market)
  }

  expect game.books.lots.is_empty()
  for good in Good.all {
    prices = fate.prices(year, good)
    var bought = List.filled(last_day, 0)
    for sale in game.books.sales.filter(sale => sale.lot.deal.good == good) {
      expect sale.price == prices[sale.day] and sale.lot.deal.price == prices[sale.lot.deal.bought]
      if sale.day > sale.lot.deal.bought { bought[sale.lot.deal.bought] += sale.lot.quantity }
    }

    expect bought.all(total => total <= good.supply)
  }
}
