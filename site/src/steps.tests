// What a generated player does. The days are counted from today, and most numbers are small, so
// that most of the moves are allowed.
import ./calendar { Day, last_day }
import ./game { Move }
import ./goods { Good }
import ./lot { Quantity }

type Ahead = Int where 1 <= it <= 4
type Times = Int where 1 <= it <= 3
type Few = Int where 1 <= it <= 7

pub type Step =
  | ask(Good, Ahead, Times)
  | buy(Good, Ahead, Quantity)
  | sell(Few)
  | promise(Good, Ahead, Few)
  | take_back(Few)
  | other(Move)
  | undo(Times)

// Undo is no move, so it's left to the test that has a save to undo.
pub fn Step.moves(self, today: Day) -> List<Move> {
  match self {
    :ask(good, ahead, times) => List.filled(times, Move.ask(good, min(today + ahead, last_day)))
    :buy(good, ahead, quantity) => [:buy(good, min(today + ahead, last_day), quantity)]
    :sell(place) => [:sell(place - 1)]
    :promise(good, ahead, quantity) => [:promise(good, min(today + ahead, last_day), quantity)]
    :take_back(place) => [:take_back(place - 1)]
    :other(move) => [move]
    :undo(_) => []
  }
}
