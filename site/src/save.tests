// Saves have no version, so a saved move has to mean what it always did. The fingerprint here is of
// the game as it was published, so if it changes, mend the code.
import codec
import sha256 { Sha256 }
import ./promise { Delivery }

// Every kind of move that there was before promises, some of which will be refused. They're picked
// by a sum, and not by a library, so that they stay the same.
fn scripted_move(game: Game, dice: Int) -> Text {
  good = ["onions", "candles", "wool"][dice / 16 % 3]
  day = min(game.today() + 1 + dice / 48 % 4, 26)
  pick = dice / 192
  match dice % 16 {
    0..=8 => "\{\"ask\":[\"{good}\",{day}]}"
    9 => "\{\"buy\":[\"{good}\",{day},{1 + pick % 7}]}"
    10 => "\{\"sell\":{pick % 3}}"
    11 | 12 => "\{\"improve\":\"{["speed", "reach"][pick % 2]}\"}"
    13 => "\{\"instruct\":\"{["any_profit", "tenth", "quarter", "rest"][pick % 4]}\"}"
    else => `"next_market"`
  }
}

test "every saved move means what it did when the game was published" {
  var fingerprint = Sha256(), dice = 1, most_invested = 0
  for year in 1750..1850 {
    var game = Save { year }.replay()
    while not game.is_over() {
      dice = dice * 48_271 % 2_147_483_647
      was_allowed = game.play(json.decode<Move>(scripted_move(game, dice)))
      fingerprint.add("{was_allowed} {game.today()} {game.books.purse} {game.details_left};")
    }

    most_invested = max(most_invested, game.books.invested)
  }

  // Some game bought every grade of the ball.
  expect most_invested == 2550
  expect codec.hex(fingerprint.digest())
    == "3a64dbf744897d669a427de5f13a07d8105c927dc6f8330ba1a7ea85f7945299"
}

// One move in four is of a kind that came with promises.
fn scripted_move_with_promises(game: Game, dice: Int) -> Text {
  good = ["onions", "candles", "wool"][dice / 16 % 3]
  day = min(game.today() + 1 + dice / 48 % 4, 26)
  match dice % 16 {
    0 => `"buy_licence"`
    1 | 2 => "\{\"promise\":[\"{good}\",{day},{1 + dice / 192 % 7}]}"
    3 => "\{\"take_back\":{dice / 192 % 3}}"
    else => scripted_move(game, dice / 16)
  }
}

test "every saved move means what it did when promises were published" {
  var fingerprint = Sha256(), dice = 1, kept = List<Delivery>()
  for year in 1750..1850 {
    var game = Save { year }.replay()
    while not game.is_over() {
      dice = dice * 48_271 % 2_147_483_647
      was_allowed = game.play(json.decode<Move>(scripted_move_with_promises(game, dice)))
      fingerprint.add("{was_allowed} {game.today()} {game.books.purse} {game.details_left};")
    }

    kept.extend(game.books.deliveries)
  }

  // The clerk made some of the promises, and some of the player's lost.
  expect kept.count(delivery => delivery.promise.maker == :clerk) > 50
  expect kept.count(delivery => delivery.profit() < 0) > 50
  expect codec.hex(fingerprint.digest())
    == "5d0a57b73f3bc300d38cf4b694baf0924462a39314330ccee49109f0a5ce3814"
}
