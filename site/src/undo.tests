// The rules of Undo, without the page.
import ./calendar { last_day }
import ./starts { licensed, rich }
import ./steps { Step }

fn game_of(moves: [Move]) -> Game { Save { moves }.replay() }

// The moves that are left after one undo, if there can be one.
fn undone(moves: [Move]) -> List<Move>? { (try latest_slip(Save { moves })?.undone).moves }

test "each kind of slip is undone, and later details and orders stay" {
  earlier = licensed + [:buy(:onions, 3, 2), :promise(:onions, 3, 1)]
  slip = each(
    Move.buy(:wool, 4, 1),
    Move.sell(0),
    Move.promise(:wool, 3, 1),
    Move.take_back(0),
    Move.improve(:speed),
    Move.improve(:reach),
  )

  later: List<Move> = [:ask(:wool, 3), :instruct(:quarter)]
  expect undone(earlier + [slip] + later) == earlier + later
  expect undone(licensed + later) == rich + later
}

test "details, orders and earlier markets can't be undone" {
  moves: List<Move> = each(
    List<Move>(),
    [Move.ask(:wool, 1), :instruct(:rest)],
    [Move.buy(:wool, 2, 1), :next_market],
    [Move.buy(:wool, 2, 1)] + List.filled(27, Move.next_market),
  )

  expect latest_slip(Save { moves }) is none
}

test "a faster ball can be undone until more details are spent than the slower one gave" {
  (early, late) = (each(0..=3), each(0..=2))
  ask = Move.ask(:wool, 3)
  moves = rich + List.filled(early, ask) + [:improve(:speed)] + List.filled(late, ask)
  expect latest_slip(Save { moves })?.move == Move.improve(:speed)
  expect undone(moves).map(left => game_of(left).details_left)
    == if early + late <= 3 { some(3 - early - late) } else { none }
}

test "a longer reach can be undone until a detail is spent on a day that only it sees" {
  expect undone(rich + [:improve(:reach), :ask(:wool, 4)]) == rich + [:ask(:wool, 4)]
  expect undone(licensed + [:improve(:reach), :ask(:wool, 5)]) is none

  // What came after it can still be undone.
  used = rich + [:improve(:reach), :ask(:wool, 5)]
  expect undone(used + [:improve(:reach)]) == used
}

test "a promise that comes back has the deposit that its band now calls for" {
  moves = licensed + [:promise(:wool, 3, 4), :take_back(0), :ask(:wool, 3)]
  books = game_of(undone(moves) else panic("no undo")).books
  expect books.purse == 550 and books.promises.map(promise => promise.deposit()) == [160]
}

test "a saved move that was refused is no slip, and doesn't come true" {
  expect latest_slip(Save { moves: [:sell(0), :improve(:speed)] }) is none
  expect undone([:buy(:onions, 1, 18), :buy(:wool, 1, 1)]) == []
  expect undone(rich + [:improve(:reach), :ask(:wool, 9)]) == rich
}

test "an undo keeps the save's year and its hindsight" {
  save = Save { year: 1066, moves: [:buy(:onions, 1, 1)], has_hindsight: true }
  expect latest_slip(save)?.undone == Save { year: 1066, has_hindsight: true }
}

// A plain model, from the owner's words. It remembers how things stood before each slip.
fn undo_both(edit save: Save, edit remembered: List<Game>) {
  (slip, now) = (latest_slip(save), save.replay())
  expect (slip is none) == remembered.is_empty()
  before = copy (remembered.last() else return)
  spent = now.ball.amount(:speed) - now.details_left
  has_looked_further = Good.all.any(good => {
    List.filled_by(last_day + 1, day => day).any(day => {
      day > before.horizon() and now.prophecy.band(good, day).size() < good.dearest
    })
  })

  expect (slip?.undone is none) == (spent > before.ball.amount(:speed) or has_looked_further)
  save = slip?.undone else return
  _ = remembered.pop()

  game = save.replay()
  expect game.prophecy == now.prophecy and game.orders == now.orders
  expect game.ball == before.ball and game.details_left == before.ball.amount(:speed) - spent
  expect game.is_licensed == before.is_licensed

  // Details may have returned some deposits since.
  var books = copy before.books
  if game.prophecy != before.prophecy { books.return_surplus(now.prophecy) }
  expect game.books == books
}

fn play_both(edit save: Save, edit remembered: List<Game>, move: Move) {
  before = save.replay()
  save.moves.push(move)
  if save.replay() == before { return }
  match move {
    :ask(_, _) | :instruct(_) => {}
    :next_market => remembered.clear()
    else => remembered.push(before)
  }
}

test "Undo does as a plain model says" (steps: List<Step>) {
  set_time_limit(120s)
  var save = Save { moves: rich + [:buy(:wool, 4, 6), :next_market, :next_market] }
  var remembered = List<Game>()
  for opener in [Move.buy_licence, :improve(:speed), :improve(:reach)] {
    play_both(edit save, edit remembered, opener)
    for step in steps {
      for move in step.moves(save.replay().today()) { play_both(edit save, edit remembered, move) }
      if step is :undo(times) {
        for _ in 0..times { undo_both(edit save, edit remembered) }
      }
    }

    // The licence stays for the later markets, and all else is undone as far as it can be.
    kept = if opener == :buy_licence { 1 } else { 0 }
    for _ in kept..remembered.size { undo_both(edit save, edit remembered) }
    play_both(edit save, edit remembered, :next_market)
  }
}
