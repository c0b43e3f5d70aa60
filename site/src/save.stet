// A game is saved as its year and its moves. Loading plays them again, so even a save that was
// edited by hand can only lead to a game that keeps the rules.
import json { Json }
import ./calendar { Year }
import ./game { Game, Move }

// `has_hindsight` is none in a save from before there was such a thing, and in the game that the
// page opens with when it has no save. The next move settles it.
pub data Save { year: Year = 1750, moves: List<Move> = [], has_hindsight: Bool? = none }
pub Save is Json

// What this browser's games have left behind, by year.
pub type Fortunes {
  // The records. Each is a first try's fortune, or a best from before there was hindsight.
  pub readonly best: Map<Int, Int> = Map(),
  pub readonly best_with_hindsight: Map<Int, Int> = Map(),
  seen: Set<Int> = Set(),
}
  // Whatever methods are added later, no record is changed or lost, and no year is forgotten.
  claim every method {
    every year, record in old @best { @best.get(year) == record }
  }
  claim every method {
    every year in old @seen { @seen.has(year) }
  }

pub Fortunes is Json

pub fn Fortunes.new() -> Fortunes { Fortunes {} }

// Whether a new game of this year would have hindsight.
pub fn Fortunes.has_seen(self, year: Int) -> Bool { @seen.has(year) or @best.has(year) }

// `game` is the one that `save` leads to. If it's finished, its year's best may be its own.
pub fn Fortunes.gives_hindsight(self, save: Save, game: Game) -> Bool {
  save.has_hindsight else (@has_seen(save.year) and not game.is_over())
}

// Takes in what a game has seen so far, and its fortune if it's finished.
pub fn Fortunes.note(edit self, year: Year, game: Game, has_hindsight: Bool) {
  // A game with hindsight never sets or changes a record.
  claim if has_hindsight { identical(@best, old @best) }

  claim @has_seen(year) == (old @has_seen(year) or has_hindsight or game.has_seen_prices())
  claim @best.get(year)
    == if game.is_over() and not has_hindsight and not (old @best).has(year) {
      some(game.books.purse)
    } else {
      (old @best).get(year)
    }

  claim @best_with_hindsight.get(year)
    == if game.is_over() and has_hindsight {
      some(max(game.books.purse, (old @best_with_hindsight).get(year) else 0))
    } else {
      (old @best_with_hindsight).get(year)
    }

  claim every other: Int {
    other == year
      or (@has_seen(other) == (old self).has_seen(other)
        and @best.get(other) == (old @best).get(other)
        and @best_with_hindsight.get(other) == (old @best_with_hindsight).get(other))
  }

  if has_hindsight or game.has_seen_prices() { @seen.add(year) }
  if not game.is_over() { return }
  fortune = game.books.purse
  if has_hindsight {
    @best_with_hindsight[year] = max(fortune, @best_with_hindsight.get(year) else 0)
  } else if not @best.has(year) {
    @best[year] = fortune
  }
}

pub fn Save.replay(self) -> Game {
  // Whatever its moves, a game has its year's prices.
  claim result.prophecy.is_of(@year)
  claim identical(result, played(@year, @moves))

  var game = Game(@year)
  for at, move in @moves {
    invariant identical(game, played(@year, @moves[..at]))

    _ = game.play(move)
  }

  game
}

// The game that these moves led to as they were made, one at a time.
spec fn played(year: Year, moves: [Move]) -> Game {
  last = moves.last() else return Game(year)
  after(played(year, moves[..moves.size - 1]), last)
}

fn after(take game: Game, move: Move) -> Game {
  _ = game.play(move)
  game
}

// A move that Undo can reverse, and the game that it was made in. `undone` is the save without it,
// and is none if a detail that has been spent since needed it.
pub data Slip { move: Move, before: Game, undone: Save? }

table is_slip(move: Move) -> Bool {
  :buy(_, _, _) or :sell(_)                 => true
  :promise(_, _, _) or :take_back(_)        => true
  :improve(_) or :buy_licence               => true
  :ask(_, _) or :instruct(_) or :next_market => false
}

// The latest slip at this market. Undo isn't a move, but takes one out of the save.
pub fn Save.latest_slip(self) -> Slip? {
  opened = (@moves.find_last_where(move => move == :next_market) else -1) + 1
  (earlier, today) = (@moves[..opened], @moves[opened..])
  if not today.any(is_slip) { return none }
  opening = Save { ..self, moves: earlier }.replay()

  // A move that was refused is no slip, and mustn't come true once the slip is gone.
  made = accepted(opening, today)
  at = try made.find_last_where(is_slip)
  before = after_all(opening, made[..at])
  later = made[at + 1..]
  undone = Save { ..self, moves: earlier + made[..at] + later }
  Slip { move: made[at], before, undone: if accepted(before, later) == later { undone } else { none } }
}

fn after_all(take game: Game, moves: [Move]) -> Game {
  for move in moves { _ = game.play(move) }
  game
}

// Those of the moves that aren't refused, when they're played in turn.
fn accepted(take game: Game, moves: [Move]) -> List<Move> {
  var made = List<Move>()
  for move in moves {
    if game.play(move) { made.push(move) }
  }

  made
}

test "a move that isn't allowed is skipped" {
  game = Save { moves: [:sell(3), :improve(:speed), :next_market] }.replay()
  expect (game.today(), game.books.purse) == (1, 200)
}

test "a save that paid for a reach past the year's end still has it" {
  moves = [Move.buy(:candles, 2, 10)] + List.filled(25, Move.next_market) + [Move.improve(:reach)]
  expect Save { moves }.replay().books.purse == 810
}
