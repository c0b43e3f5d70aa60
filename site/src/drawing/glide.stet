// When a chart's bands may glide. They do within a game, and never from one game to another.
import ../game { Move }
import ../save { Save }
import ../undo { is_slip }

// Whether `save` could be the game of `earlier`, played on. Only that market's slips may have gone.
pub fn is_same_game(save: Save, earlier: Save) -> Bool {
  opened = earlier.market_start()
  save.year == earlier.year
    and (earlier.has_hindsight is none or save.has_hindsight == earlier.has_hindsight)
    and save.moves.starts_with(earlier.moves[..opened])
    and lasting(save.moves[opened..]).starts_with(lasting(earlier.moves[opened..]))
}

fn lasting(moves: [Move]) -> List<Move> { moves.filter(move => not is_slip(move)) }
