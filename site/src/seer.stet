// Where the seer looks when the player leaves the choice to her. She has no head for business.
import ./calendar { Day, last_day }
import ./fate { is_scarce }
import ./game { Game }
import ./goods { Good }

pub data Question { good: Good, day: Day }

// Every band that could take a detail now, soonest first.
pub fn open_questions(game: Game) -> List<Question> {
  var questions = List<Question>()
  for day in game.today() + 1..=game.horizon() {
    for good in Good.all {
      if game.can_ask(good, day) { questions.push(Question { good, day }) }
    }
  }

  questions
}

// The soonest of the bands that have had the fewest details.
pub fn blurriest(game: Game) -> Question? {
  open_questions(game).min_by(question => question.sharpness(game))
}

// How many times narrower the band is than it began.
pub fn Question.sharpness(self, game: Game) -> Int {
  (@good.dearest - @good.cheapest + 1) / game.prophecy.band(@good, @day).size()
}

table shortage_news(good: Good) -> Str {
  :onions  => "Blight in the onion fields! Grown men are weeping, and not for the usual reason."
  :candles => "The bishop has ordered a vigil, and there’s hardly a candle left in the county."
  :wool    => "The navy wants ten thousand stockings by Friday. Just look at the price of wool!"
}

const remark_count = 8
type Turn = Int where 0 <= it < remark_count

// She goes through these in turn, one to a market. With a licence, a low band can pay after all.
table remark(turn: Turn, is_licensed: Bool) -> Str {
  0 | _     => "Each market has only so much to sell. See a high price early, and you can stock up more than once."
  1 | false => "A band that’s all under the dashed line can’t pay today. Spend my breath elsewhere."
  1 | true  => "A band that’s all under the solid line is a sure promise. Even my “No” is worth money."
  2 | _     => "Every good runs short three times a year. One question is enough to spot it."
  3 | _     => "Your clerk won’t cross the road without a guarantee. You may buy on a hunch."
  4 | _     => "Onions are dearest in spring, wool in autumn, and candles in the dark of the year."
  5 | _     => "The spirits value your question, and will answer it in the order that it was received."
  6 | _     => "My mother’s ball took until March to foresee February."
  7 | _     => "You needn’t know the price, dear. You need only know enough."
}

// What she says at a market before she has been asked anything.
pub fn small_talk(game: Game) -> Text {
  if game.is_over() {
    return "There. The whole year has loaded, and only twelve months late."
  }

  if game.today() == 0 {
    return "I see all of next year, dear, one yes or no at a time. Pick a band, and I’ll halve it."
  }

  if game.today() == last_day - 1 {
    return "One market to go. Whatever is in store will be sold there."
  }

  scarce = Good.all.first_where(good => is_scarce(good, game.prophecy.price_today(good)))
  if scarce is some(good) { return shortage_news(good) }
  remark((game.today() - 1) % remark_count, game.is_licensed)
}

test "she spreads the details evenly, and stops when they run out" {
  var game = Game(1750), asked = List<(Good, Day)>()
  while blurriest(game) is some(question) {
    expect game.play(:ask(question.good, question.day))
    asked.push((question.good, question.day))
  }

  expect asked == [(:onions, 1), (:candles, 1), (:wool, 1)]
}

test "with a licence, she never says that a low band can't pay" {
  is_licensed = each(false, true)
  var game = Game(1750), said = List<Text>()
  expect game.play(:buy(:candles, 2, 10))
  while game.play(:next_market) {
    if is_licensed { _ = game.play(:buy_licence) }
    said.push(small_talk(game))
  }

  expect said.any(line => line.contains("can’t pay")) == not is_licensed
  expect said.any(line => line.contains("sure promise")) == is_licensed
}
