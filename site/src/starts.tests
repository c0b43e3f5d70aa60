// The moves that lead to where tests start. Most are in 1750, whose first six markets are these.
//            1 Jan  15 Jan  29 Jan  12 Feb  26 Feb  12 Mar
//   Day          0       1       2       3       4       5
//   Onions      10      28      22      19      23      59
//   Candles     17      33     100      36      49      27
//   Wool        23      64      60      62     250      28
import ./calendar { date, last_day }
import ./game { Move }

// The clerk buys ten crates of candles, which leaves 1,010p on 29 January.
pub const rich: List<Move> = [:ask(:candles, 2), :next_market, :next_market]

// This leaves 710p on 29 January.
pub const licensed: List<Move> = rich + [:buy_licence]

// The `earlier` moves, and then nothing but markets until a date, such as "17 Dec".
pub fn idle_until(goal: Str, earlier: [Move] = []) -> List<Move> {
  var moves: List<Move> = earlier
  for today in earlier.count(move => move == :next_market)..=last_day {
    if date(today) == goal { return moves }
    moves.push(:next_market)
  }

  panic("no market is still to come on {goal}")
}

expect idle_until("31 Dec") == List.filled(26, Move.next_market)
expect idle_until("12 Feb", earlier: rich) == rich + [:next_market]
