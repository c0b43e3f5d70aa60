// A plain model of promises, written from the owner's words, to play beside the real game.
import ./calendar { last_day }
import ./clerk { Orders }
import ./fate
import ./game { Game, Move }
import ./starts { licensed }
import ./steps { Step }

data Note { good: Good, made: Int, due: Int, quantity: Int, is_clerks: Bool }

table terms(good: Good) -> (Int, Int) {
  :onions  => (22, 20)
  :candles => (44, 10)
  :wool    => (88, 6)
}

fn still_wanted(notes: [Note], good: Good, due: Int) -> Int {
  terms(good).1
    - notes.filter(note => note.good == good and note.due == due).sum(note => note.quantity)
}

fn held_for(note: Note, game: Game) -> Int {
  note.quantity * max(0, game.prophecy.band(note.good, note.due).high - terms(note.good).0)
}

fn made_by(notes: [Note], today: Int) -> Int {
  notes.filter(note => note.due <= today).sum(note => {
    note.quantity * (terms(note.good).0 - fate.prices(1750, note.good)[note.due])
  })
}

table margin(orders: Orders) -> F64 {
  :any_profit => 0.001
  :tenth      => 0.0999
  :quarter    => 0.2499
  :rest       => 1000.0
}

fn add_clerks(edit notes: List<Note>, game: Game) {
  for good in Good.all {
    for due in game.today() + 1..=game.horizon() {
      top = F64(game.prophecy.band(good, due).high)
      quantity = still_wanted(notes, good, due)
      if quantity > 0 and (F64(terms(good).0) - top) / top > margin(game.orders) {
        notes.push(Note { good, made: game.today(), due, quantity, is_clerks: true })
      }
    }
  }
}

fn play_both(edit game: Game, edit notes: List<Note>, move: Move) {
  earlier = copy game
  today = earlier.today()
  was_allowed = game.play(move)
  match move {
    :promise(good, due, quantity) => {
      note = Note { good, made: today, due, quantity, is_clerks: false }
      is_in_reach = today < due <= today + earlier.ball.amount(:reach)
      is_wanted = quantity <= still_wanted(notes, good, due)
      expect was_allowed
        == (is_in_reach and is_wanted and held_for(note, earlier) <= earlier.books.purse)
      if was_allowed { notes.push(note) }
    }
    :take_back(index) => {
      open = List.filled_by(notes.size, at => at).filter(at => notes[at].due > today)
      expect was_allowed == (open.get(index) is some(at) and notes[at].made == today)
      if was_allowed { _ = notes.remove(open[index]) }
    }
    :next_market => add_clerks(edit notes, earlier)
    else => {}
  }

  books = game.books
  trading = books.sales.sum(sale => sale.profit()) - books.lots.sum(lot => lot.cost())
  held = notes.filter(note => note.due > game.today()).sum(note => held_for(note, game))
  expect books.purse == 200 + trading - books.invested + made_by(notes, game.today()) - held
  expect books.purse >= 0
}

// Many steps have nothing to do with promises, so each market gets two lists of them.
test "promises pay as a plain model says they do" (steps: List<Step>, more: List<Step>) {
  var game = Game(1750), notes = List<Note>()
  for move in licensed { expect game.play(move) }

  while not game.is_over() {
    for step in steps + more {
      for move in step.moves(game.today()) { play_both(edit game, edit notes, move) }
    }

    play_both(edit game, edit notes, :next_market)
  }

  sales = game.books.sales.filter(sale => sale.trader() == :clerk).sum(sale => sale.profit())
  expect game.books.profit_by(:clerk)
    == sales + made_by(notes.filter(note => note.is_clerks), last_day)
  expect game.books.promises.is_empty() and game.books.deliveries.size == notes.size
}
