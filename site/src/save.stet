// A game is saved as its year and its moves. Loading plays them again, so even a save that was
// edited by hand can only lead to a game that keeps the rules.
import json { Json }
import ./books { deposits }
import ./calendar { Day, Year }
import ./game { Game, Move }
import ./goods { Good }

// `has_hindsight` is none in a save from before there was such a thing, and in the game that the
// page opens with when it has no save. The next move settles it.
pub data Save { year: Year = 1750, moves: List<Move> = [], has_hindsight: Bool? = none }
pub Save is Json

pub fn Save.replay(self) -> Game {
  // Whatever its moves, a game has its year's prices.
  claim result.prophecy.is_of(@year)
  claim identical(result, played(@year, @moves))

  var game = Game(@year)
  for at, move in @moves {
    invariant identical(game, played(@year, @moves[..at]))

    _ = game.play(move)
  }

  game
}

// The game that these moves led to as they were made, one at a time.
spec fn played(year: Year, moves: [Move]) -> Game {
  last = moves.last() else return Game(year)
  after(played(year, moves[..moves.size - 1]), last)
}

fn after(take game: Game, move: Move) -> Game {
  _ = game.play(move)
  game
}

// A move that Undo can reverse, and the game that it was made in. `undone` is the save without it,
// and is none if a detail that has been spent since needed it.
pub data Slip { move: Move, before: Game, undone: Save? }

table is_slip(move: Move) -> Bool {
  :buy(_, _, _) or :sell(_)                  => true
  :promise(_, _, _) or :take_back(_)         => true
  :improve(_) or :buy_licence                => true
  :ask(_, _) or :instruct(_) or :next_market => false
}

// Where this market's moves begin.
fn Save.market_start(self) -> Int {
  (@moves.find_last_where(move => move == :next_market) else -1) + 1
}

// Whether this could be the game of `earlier`, played on. Only that market's slips may have gone.
pub fn Save.continues(self, earlier: Save) -> Bool {
  opened = earlier.market_start()
  @year == earlier.year
    and (earlier.has_hindsight is none or @has_hindsight == earlier.has_hindsight)
    and @moves.starts_with(earlier.moves[..opened])
    and lasting(@moves[opened..]).starts_with(lasting(earlier.moves[opened..]))
}

fn lasting(moves: [Move]) -> List<Move> { moves.filter(move => not is_slip(move)) }

// The latest slip at this market. Undo isn't a move, but takes one out of the save.
pub fn Save.latest_slip(self) -> Slip? {
  spec now = played(@year, @moves)
  claim (result is none) == (@find_slip() is none)
  claim if result is some(slip) and @find_slip() is some(at) {
    slip.move == @moves[at] and identical(slip.before, played(@year, @moves[..at]))
  }

  // The moves before it stay, and no slip follows them, so the next undo finds the one before.
  claim if result?.undone is some(save) and @find_slip() is some(at) {
    has_no_slip_since(save.moves, @moves[..at])
  }

  // Only an improvement that has been used can't be undone.
  claim if result is some(slip) {
    (slip.undone is none) == has_seen_more(now, slip.before)
      and (slip.undone is not none or slip.move is :improve(_))
  }

  claim if result is some(slip) and slip.undone is some(save) {
    save.year == @year
      and save.has_hindsight == @has_hindsight
      and has_goods_of(played(@year, save.moves), slip.before)
  }

  // Nobody gets a free look at the future by undoing, or loses what they've been told.
  claim if result is some(slip) and slip.undone is some(save) {
    has_knowledge_of(played(@year, save.moves), now)
  }

  place = try @find_slip()
  move = @moves[place]
  var kept: List<Move> = @moves[..place]
  before = Save { ..self, moves: kept }.replay()
  var with_slip = after(before, move), without = copy before, is_used = false
  for at in place + 1..@moves.size {
    invariant identical(with_slip, played(@year, @moves[..at]))
    invariant identical(without, played(@year, kept))
    invariant with_slip.today() == before.today()
      and with_slip.prophecy.follows_from(before.prophecy)
    invariant with_slip.ball == after(before, move).ball
    invariant is_used == has_seen_more(with_slip, before)
    invariant is_used or has_knowledge_of(without, with_slip)
    invariant has_goods_of(without, before)

    // A move that was refused mustn't come true once the slip is gone.
    later = @moves[at]
    if not with_slip.play(later) { continue }
    proof keeps_goods(without, later, before)
    if without.play(later) { kept.push(later) } else { is_used = true }
  }

  Slip { move, before, undone: if is_used { none } else { Save { ..self, moves: kept } } }
}

// The latest slip's place among the moves.
fn Save.find_slip(self) -> Int? {
  claim if result is some(at) { 0 <= at < @moves.size and @is_todays_slip(at) }
  claim every at in 0..@moves.size {
    if @is_todays_slip(at) { result is some(latest) and at <= latest }
  }

  opened = @market_start()
  if not @moves[opened..].any(is_slip) { return none }
  var game = Save { ..self, moves: @moves[..opened] }.replay(), found: Int? = none
  for at in opened..@moves.size {
    invariant identical(game, played(@year, @moves[..at]))
    invariant every other in 0..at {
      if @is_todays_slip(other) { found is some(latest) and other <= latest }
    }

    if game.play(@moves[at]) and is_slip(@moves[at]) { found = at }
  }

  found
}

// The move there is a slip that wasn't refused, and the market hasn't been left since.
spec fn Save.is_todays_slip(self, at: Int) -> Bool {
  0 <= at < @moves.size
    and @moves[at] is not :ask(_, _) | :instruct(_) | :next_market
    and played(@year, @moves[..at]).allows(@moves[at])
    and every later in at + 1..@moves.size { @moves[later] != :next_market }
}

spec fn has_no_slip_since(moves: [Move], earlier: [Move]) -> Bool {
  moves.size >= earlier.size
    and moves[..earlier.size] == earlier
    and every at in earlier.size..moves.size { moves[at] is :ask(_, _) | :instruct(_) }
}

spec fn details_spent(game: Game) -> Int { game.ball.amount(:speed) - game.details_left }

// The player has had more details, or has looked further, than the earlier game's ball allowed.
spec fn has_seen_more(game: Game, earlier: Game) -> Bool {
  details_spent(game) > earlier.ball.amount(:speed) or any good: Good {
    any day: Day {
      day > earlier.horizon() and game.prophecy.band(good, day) != earlier.prophecy.band(good, day)
    }
  }
}

// The two have the same date, prices, bands and orders, and have spent as many details today.
spec fn has_knowledge_of(game: Game, other: Game) -> Bool {
  game.today() == other.today()
    and game.prophecy.follows_from(other.prophecy)
    and game.prophecy.has_bands_of(other.prophecy)
    and details_spent(game) == details_spent(other)
    and game.orders == other.orders
}

// The ball, the licence and the books are as they were, but for deposits that details have freed.
spec fn has_goods_of(game: Game, earlier: Game) -> Bool {
  game.ball == earlier.ball
    and game.is_licensed == earlier.is_licensed
    and game.books.has_returned_surplus(game.prophecy, earlier.books)
    and game.books.purse + deposits(game.books.promises)
      == earlier.books.purse + deposits(earlier.books.promises)
}

proof fn keeps_goods(game: Game, move: Move, earlier: Game) {
  require has_goods_of(game, earlier) and move is :ask(_, _) | :instruct(_)
  claim has_goods_of(after(game, move), earlier)

  spec next = after(game, move)
  prove next.books.has_returned_surplus(next.prophecy, game.books)
  prove next.books.has_returned_surplus(next.prophecy, earlier.books)
}

test "a move that isn't allowed is skipped" {
  game = Save { moves: [:sell(3), :improve(:speed), :next_market] }.replay()
  expect (game.today(), game.books.purse) == (1, 200)
}

test "a save that paid for a reach past the year's end still has it" {
  moves = [Move.buy(:candles, 2, 10)] + List.filled(25, Move.next_market) + [Move.improve(:reach)]
  expect Save { moves }.replay().books.purse == 810
}
