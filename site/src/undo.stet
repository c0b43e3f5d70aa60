// Undo, and the proof that it reverses one slip and nothing else. It isn't a move, but takes one
// out of the save.
import ./books { deposits }
import ./calendar { Day }
import ./game { Game, Move }
import ./goods { Good }
import ./save { Save, after, played }

// A move that Undo can reverse, and the game that it was made in. `undone` is the save without it,
// and is none if a detail that has been spent since needed it.
pub data Slip { move: Move, before: Game, undone: Save? }

pub table is_slip(move: Move) -> Bool {
  :buy(_, _, _) or :sell(_)                  => true
  :promise(_, _, _) or :take_back(_)         => true
  :improve(_) or :buy_licence                => true
  :ask(_, _) or :instruct(_) or :next_market => false
}

// The latest slip at this market.
pub fn latest_slip(save: Save) -> Slip? {
  spec now = played(save.year, save.moves)
  claim (result is none) == (find_slip(save) is none)
  claim if result is some(slip) and find_slip(save) is some(at) {
    slip.move == save.moves[at] and identical(slip.before, played(save.year, save.moves[..at]))
  }

  // The moves before it stay, and no slip follows them, so the next undo finds the one before.
  claim if result?.undone is some(undone) and find_slip(save) is some(at) {
    has_no_slip_since(undone.moves, save.moves[..at])
  }

  // Only an improvement that has been used can't be undone.
  claim if result is some(slip) {
    (slip.undone is none) == has_seen_more(now, slip.before)
      and (slip.undone is not none or slip.move is :improve(_))
  }

  claim if result is some(slip) and slip.undone is some(undone) {
    undone.year == save.year
      and undone.has_hindsight == save.has_hindsight
      and has_goods_of(played(save.year, undone.moves), slip.before)
  }

  // Nobody gets a free look at the future by undoing, or loses what they've been told.
  claim if result is some(slip) and slip.undone is some(undone) {
    has_knowledge_of(played(save.year, undone.moves), now)
  }

  place = try find_slip(save)
  move = save.moves[place]
  var kept: List<Move> = save.moves[..place]
  before = Save { ..save, moves: kept }.replay()
  var with_slip = after(before, move), without = copy before, is_used = false
  for at in place + 1..save.moves.size {
    invariant identical(with_slip, played(save.year, save.moves[..at]))
    invariant identical(without, played(save.year, kept))
    invariant with_slip.today() == before.today()
      and with_slip.prophecy.follows_from(before.prophecy)
    invariant with_slip.ball == after(before, move).ball
    invariant is_used == has_seen_more(with_slip, before)
    invariant is_used or has_knowledge_of(without, with_slip)
    invariant has_goods_of(without, before)

    // A move that was refused mustn't come true once the slip is gone.
    later = save.moves[at]
    if not with_slip.play(later) { continue }
    proof keeps_goods(without, later, before)
    if without.play(later) { kept.push(later) } else { is_used = true }
  }

  Slip { move, before, undone: if is_used { none } else { Save { ..save, moves: kept } } }
}

// The latest slip's place among the moves.
fn find_slip(save: Save) -> Int? {
  claim if result is some(at) { 0 <= at < save.moves.size and is_todays_slip(save, at) }
  claim every at in 0..save.moves.size {
    if is_todays_slip(save, at) { result is some(latest) and at <= latest }
  }

  opened = save.market_start()
  if not save.moves[opened..].any(is_slip) { return none }
  var game = Save { ..save, moves: save.moves[..opened] }.replay(), found: Int? = none
  for at in opened..save.moves.size {
    invariant identical(game, played(save.year, save.moves[..at]))
    invariant every other in 0..at {
      if is_todays_slip(save, other) { found is some(latest) and other <= latest }
    }

    if game.play(save.moves[at]) and is_slip(save.moves[at]) { found = at }
  }

  found
}

// The move there is a slip that wasn't refused, and the market hasn't been left since.
spec fn is_todays_slip(save: Save, at: Int) -> Bool {
  0 <= at < save.moves.size
    and save.moves[at] is not :ask(_, _) | :instruct(_) | :next_market
    and played(save.year, save.moves[..at]).allows(save.moves[at])
    and every later in at + 1..save.moves.size { save.moves[later] != :next_market }
}

spec fn has_no_slip_since(moves: [Move], earlier: [Move]) -> Bool {
  moves.size >= earlier.size
    and moves[..earlier.size] == earlier
    and every at in earlier.size..moves.size { moves[at] is :ask(_, _) | :instruct(_) }
}

spec fn details_spent(game: Game) -> Int { game.ball.amount(:speed) - game.details_left }

// The player has had more details, or has looked further, than the earlier game's ball allowed.
spec fn has_seen_more(game: Game, earlier: Game) -> Bool {
  details_spent(game) > earlier.ball.amount(:speed) or any good: Good {
    any day: Day {
      day > earlier.horizon() and game.prophecy.band(good, day) != earlier.prophecy.band(good, day)
    }
  }
}

// The two have the same date, prices, bands and orders, and have spent as many details today.
spec fn has_knowledge_of(game: Game, other: Game) -> Bool {
  game.today() == other.today()
    and game.prophecy.follows_from(other.prophecy)
    and game.prophecy.has_bands_of(other.prophecy)
    and details_spent(game) == details_spent(other)
    and game.orders == other.orders
}

// The ball, the licence and the books are as they were, but for deposits that details have freed.
spec fn has_goods_of(game: Game, earlier: Game) -> Bool {
  game.ball == earlier.ball
    and game.is_licensed == earlier.is_licensed
    and game.books.has_returned_surplus(game.prophecy, earlier.books)
    and game.books.purse + deposits(game.books.promises)
      == earlier.books.purse + deposits(earlier.books.promises)
}

proof fn keeps_goods(game: Game, move: Move, earlier: Game) {
  require has_goods_of(game, earlier) and move is :ask(_, _) | :instruct(_)
  claim has_goods_of(after(game, move), earlier)

  spec next = after(game, move)
  prove next.books.has_returned_surplus(next.prophecy, game.books)
  prove next.books.has_returned_surplus(next.prophecy, earlier.books)
}
