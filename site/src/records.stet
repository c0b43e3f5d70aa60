// What this browser's games have left behind: each year's record, and which years have been seen.
import json { Json }
import ./calendar { Year }
import ./game { Game }
import ./save { Save }

pub type Records {
  // A year's record is its first try's fortune, or a best from before there was hindsight.
  pub readonly by_year: Map<Int, Int> = Map(),
  pub readonly best_with_hindsight: Map<Int, Int> = Map(),
  seen: Set<Int> = Set(),
}
  // Whatever methods are added later, no record is changed or lost, and no year is forgotten.
  claim every method {
    every year, record in old @by_year { @by_year.get(year) == record }
  }
  claim every method {
    every year in old @seen { @seen.has(year) }
  }

pub Records is Json { by_year as "best" }

pub fn Records.new() -> Records { Records {} }

// Whether a new game of this year would have hindsight.
pub fn Records.has_seen(self, year: Int) -> Bool { @seen.has(year) or @by_year.has(year) }

// `game` is the one that `save` leads to. If it's finished, its year's record may be its own.
pub fn Records.gives_hindsight(self, save: Save, game: Game) -> Bool {
  save.has_hindsight else (@has_seen(save.year) and not game.is_over())
}

// Takes in what a game has seen so far, and its fortune if it's finished.
pub fn Records.note(edit self, year: Year, game: Game, has_hindsight: Bool) {
  // A game with hindsight never sets or changes a record.
  claim if has_hindsight { identical(@by_year, old @by_year) }

  claim @has_seen(year) == (old @has_seen(year) or has_hindsight or game.has_seen_prices())
  claim @by_year.get(year)
    == if game.is_over() and not has_hindsight and not (old @by_year).has(year) {
      some(game.books.purse)
    } else {
      (old @by_year).get(year)
    }

  claim @best_with_hindsight.get(year)
    == if game.is_over() and has_hindsight {
      some(max(game.books.purse, (old @best_with_hindsight).get(year) else 0))
    } else {
      (old @best_with_hindsight).get(year)
    }

  claim every other: Int {
    other == year
      or (@has_seen(other) == (old self).has_seen(other)
        and @by_year.get(other) == (old @by_year).get(other)
        and @best_with_hindsight.get(other) == (old @best_with_hindsight).get(other))
  }

  if has_hindsight or game.has_seen_prices() { @seen.add(year) }
  if not game.is_over() { return }
  fortune = game.books.purse
  if has_hindsight {
    @best_with_hindsight[year] = max(fortune, @best_with_hindsight.get(year) else 0)
  } else if not @by_year.has(year) {
    @by_year[year] = fortune
  }
}

pub fn Records.with_game(take self, year: Year, game: Game, has_hindsight: Bool) -> Records {
  @note(year, game, has_hindsight)
  self
}

// Whether giving up this game would leave its year with no first try to finish.
pub fn is_record_at_stake(game: Game, has_hindsight: Bool) -> Bool {
  not has_hindsight and not game.is_over() and game.has_seen_prices()
}

// A year that's still to be tried loses its record for good exactly when that was at stake.
pub proof fn no_record_is_lost_unawares(records: Records, year: Year, game: Game) {
  require not records.has_seen(year)

  spec left = records.with_game(year, game, false)
  claim is_record_at_stake(game, false) == (left.has_seen(year) and not left.by_year.has(year))
}
