// A game is saved as its year and its moves. Loading plays them again, so even a save that was
// edited by hand can only lead to a game that keeps the rules.
import json { Json }
import ./calendar { Year }
import ./game { Game, Move }

// `has_hindsight` is none in a save from before there was such a thing, and in the game that the
// page opens with when it has no save. The next move settles it.
pub data Save { year: Year = 1750, moves: List<Move> = [], has_hindsight: Bool? = none }
pub Save is Json

pub fn Save.replay(self) -> Game {
  // Whatever its moves, a game has its year's prices.
  claim result.prophecy.is_of(@year)
  claim identical(result, played(@year, @moves))

  var game = Game(@year)
  for at, move in @moves {
    invariant identical(game, played(@year, @moves[..at]))

    _ = game.play(move)
  }

  game
}

// The game that these moves led to as they were made, one at a time.
pub spec fn played(year: Year, moves: [Move]) -> Game {
  last = moves.last() else return Game(year)
  after(played(year, moves[..moves.size - 1]), last)
}

pub fn after(take game: Game, move: Move) -> Game {
  _ = game.play(move)
  game
}

// Where this market's moves begin.
pub fn Save.market_start(self) -> Int {
  (@moves.find_last_where(move => move == :next_market) else -1) + 1
}

test "a move that isn't allowed is skipped" {
  game = Save { moves: [:sell(3), :improve(:speed), :next_market] }.replay()
  expect (game.today(), game.books.purse) == (1, 200)
}

test "a save that paid for a reach past the year's end still has it" {
  moves = [Move.buy(:candles, 2, 10)] + List.filled(25, Move.next_market) + [Move.improve(:reach)]
  expect Save { moves }.replay().books.purse == 810
}
