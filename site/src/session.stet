// The game that's being played in this browser, and the questions that its ball is still loading.
import storage
import ./calendar { Year }
import ./game { Game, Move }
import ./goods { Price }
import ./records { Records }
import ./save { Save }
import ./seer { Question }
import ./sound
import ./undo { latest_slip }

// Whether the price was over `middle`.
pub data Answer { question: Question, middle: Price, is_yes: Bool }

live stored_save =
  storage.slot("game", Save {}, shows_notice: false, on.outside_change: clear_ball())

live stored_records = storage.slot("fortunes", Records(), shows_notice: false)

pub live current_save = @stored_save.value
pub live year = @stored_save.value.year
pub live game = @stored_save.value.replay()
pub live slip = latest_slip(@stored_save.value)

pub live has_hindsight = @stored_records.value.gives_hindsight(@stored_save.value, @game)

// The stored records leave out the game on show if its save is old, or if they were lost.
pub live records_with_this_game = @stored_records.value.with_game(@year, @game, @has_hindsight)

// A slot that meets unreadable text while it has a value keeps that value, so nothing is lost. Each
// move and each new year gives both slots a value, even if it can't be saved.
pub live is_game_lost = @stored_save.is_unreadable and @stored_save.found is none
pub live are_records_lost = @stored_records.is_unreadable and @stored_records.found is none

// Each move and each new year saves both slots, with whatever they've failed to save before.
pub live is_unsaved = @stored_save.has_failed or @stored_records.has_failed

// The ball is loading the first of these. A detail isn't spent until it arrives.
pub var waiting: List<Question> = []
pub var answer: Answer? = none

// This goes up whenever the ball starts or finishes a detail, which restarts its animation.
pub var beat = 0

pub live loading_time = 2400ms / @game.ball.amount(:speed)

// The game as it will be once the waiting details have arrived. It's private, so that no view can
// show their answers early.
live once_loaded = with_answers(@game, @waiting)

pub live free_details = @once_loaded.details_left
pub live has_open_question = seer.blurriest(@once_loaded) is not none

fn with_answers(take state: Game, questions: [Question]) -> Game {
  for question in questions { _ = state.play(:ask(question.good, question.day)) }
  state
}

// This is the only way to change the save. The player chose `next` from the game on show, so if
// another tab has saved a different one since, this shows that instead and returns false.
fn store(next: Save) -> Bool {
  seen = copy @stored_save.value
  @stored_save.change(it => {
    if it != seen { return false }
    it = copy next
    true
  })
}

// Returns false if the move wasn't made.
pub fn play(move: Move) -> ignorable Bool {
  var trial = copy @game
  trial.play(move) and store_moves(@stored_save.value.moves + [move])
}

pub fn undo() {
  undone = copy (@slip?.undone else return)
  if not store_moves(undone.moves) { return }

  // The ball may now be too slow or too short for some of the questions that are waiting.
  questions = replace(edit @waiting, [])
  for question in questions {
    if can_ask(question) { @waiting.push(question) }
  }

  if @waiting.first() != questions.first() { @beat += 1 }
}

fn store_moves(take moves: List<Move>) -> Bool {
  @stored_records.read_again()
  if not store(Save { year: @year, moves, has_hindsight: @has_hindsight }) { return false }
  remember(@year, @game, @has_hindsight)
  true
}

// This is the only way to change the records. It comes after `store`, since a save that hasn't
// settled its hindsight would take what it has seen itself for an earlier game's.
fn remember(played: Year, state: Game, is_hindsight: Bool) {
  @stored_records.change(it => it.note(played, state, is_hindsight))
}

pub fn can_ask(question: Question) -> Bool { @once_loaded.can_ask(question.good, question.day) }

pub fn ask(question: Question) {
  if not can_ask(question) { return }
  if @waiting.is_empty() { clear_ball() }
  @waiting.push(question)
}

pub fn leave_to_seer() {
  while seer.blurriest(@once_loaded) is some(question) { ask(question) }
}

task download {
  run while not @waiting.is_empty()
  restart on @beat

  await sleep(@loading_time)
  if receive() and @answer is some(answer) { sound.answer(answer.is_yes) }
}

// Returns false if another tab has moved on, which leaves the question unanswered.
fn receive() -> Bool {
  question = @waiting.remove(0)
  Question { good, day } = question
  middle = @game.prophecy.band(good, day).middle()
  if not play(:ask(good, day)) { return false }
  @answer = Answer { question, middle, is_yes: @game.prophecy.band(good, day).low > middle }
  @beat += 1
  true
}

fn clear_ball() {
  @waiting = []
  @answer = none
  @beat += 1
}

// A player in a hurry loses nothing, since whatever is still loading arrives first.
pub fn next_market() {
  while not @waiting.is_empty() {
    if not receive() { return }
  }

  if not play(:next_market) { return }
  clear_ball()
  has_sold = @game.books.sales.any(sale => sale.day == @game.today())
  if has_sold or not @game.books.kept_on(@game.today()).is_empty() { sound.coins() }
}

// Returns false if another tab has moved on, so that a game is never given up unseen.
pub fn start(chosen: Year) -> ignorable Bool {
  clear_ball()
  @stored_records.read_again()
  (last_year, last_game, had_hindsight) = (@year, copy @game, @has_hindsight)
  fresh = Save { year: chosen, has_hindsight: @records_with_this_game.has_seen(chosen) }
  if not store(fresh) { return false }
  remember(last_year, last_game, had_hindsight)
  true
}
