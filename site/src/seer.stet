// Where the seer looks when the player leaves the choice to her. She has no head for business.
import ./calendar { Day }
import ./game { Game }
import ./goods { Good }

pub data Question { good: Good, day: Day }

// Every band that could take a detail now, soonest first.
pub fn open_questions(game: Game) -> List<Question> {
  var questions = List<Question>()
  for day in game.today() + 1..=game.horizon() {
    for good in Good.all {
      if game.can_ask(good, day) { questions.push(Question { good, day }) }
    }
  }

  questions
}

// The soonest of the bands that have had the fewest details.
pub fn blurriest(game: Game) -> Question? {
  open_questions(game).min_by(question => {
    Question { good, day } = question
    (good.dearest - good.cheapest + 1) / game.prophecy.band(good, day).size()
  })
}

test "she spreads the details evenly, and stops when they run out" {
  var game = Game(1750), asked = List<(Good, Day)>()
  while blurriest(game) is some(question) {
    expect game.play(:ask(question.good, question.day))
    asked.push((question.good, question.day))
  }

  expect asked == [(:onions, 1), (:candles, 1), (:wool, 1)]
}
