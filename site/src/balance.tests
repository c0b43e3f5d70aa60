// Robots play whole years, to check that the game rewards what it says it does.
import ./ball { Ball, Power }
import ./calendar { Year }
import ./game { Game }
import ./seer { Question }

type Style = spread | hunt

// Asks about the band with the most room above the profit that's already sure.
fn most_promising(game: Game) -> Question? {
  seer.open_questions(game).max_by(question => {
    deals = game.deals(question.good)
    sure = max(0, deals.map(deal => deal.worst()).max() else 0)
    asked = deals[question.day - game.today() - 1]
    room = (asked.best() - sure).clamp(0, asked.band.size())
    promise = room * room * question.good.supply / asked.band.size()

    // The clerk will take the surest deal anyway, so there's less to gain from sharpening it.
    if sure > 0 and asked.worst() == sure { promise / 4 } else { promise }
  })
}

// The robot improves its ball towards `goal` in the first half of the year.
fn final_purse(year: Year, style: Style, goal: Ball, wants_licence: Bool) -> Int {
  var game = Game(year)
  while not game.is_over() {
    if wants_licence and game.books.purse >= 900 { _ = game.play(:buy_licence) }
    for power in Power.all {
      grade = game.ball.next_grade(power) else continue
      is_wanted = game.ball.level(power) < goal.level(power) and game.today() < 13
      if is_wanted and game.books.purse >= 3 * grade.cost { expect game.play(:improve(power)) }
    }

    while (if style == :hunt { most_promising(game) } else { seer.blurriest(game) }) is some(next) {
      expect game.play(:ask(next.good, next.day))
    }

    expect game.play(:next_market)
  }

  game.books.purse
}

fn average(style: Style, goal: Ball, wants_licence: Bool = false) -> Int {
  List.filled_by(20, i => final_purse(1700 + i, style, goal, wants_licence)).sum() / 20
}

test "choosing where to look earns far more than leaving it to the seer" {
  expect average(:hunt, Ball {}) > average(:spread, Ball {}) * 3 / 2
}

test "speed and reach each pay for themselves, but there's such a thing as too much certainty" {
  plain = average(:hunt, Ball {})
  expect average(:hunt, Ball { speed_level: 1 }) > plain + 1000
  expect average(:hunt, Ball { reach_level: 1 }) > plain + 1000
  fastest = average(:hunt, Ball { speed_level: 3, reach_level: 3 })
  expect average(:hunt, Ball { speed_level: 1, reach_level: 3 }) > fastest > plain
}

test "a licence pays for itself" {
  ball = Ball { speed_level: 2, reach_level: 3 }
  expect average(:hunt, ball, wants_licence: true) > average(:hunt, ball) + 1000
}
