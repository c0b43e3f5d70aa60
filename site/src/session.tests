import json
import test_tabs { BrowserTab, css, wait }
import ./helpers {
  hear_save, known, licence, miss_save, open_game, open_save, open_stored, sharpen, text,
}
import ./starts { idle_until, rich }

with test_tabs

test "a detail takes time to load, and the seer then gives its answer" {
  tab = open_game()
  tab.click("Sharpen candles on 29 Jan")
  wait(500ms)
  expect text(tab, "#speech") == "Will candles fetch over 64p on 29 Jan? Loading…"
  expect known(tab, "candles on 29 Jan") == "1–128p, could go either way"
  wait(500ms)
  expect text(tab, "#speech") == "Will candles fetch over 64p on 29 Jan? Yes! I see 65–128p."

  // Wool will fetch exactly 64p, which isn't over 64p.
  sharpen(tab, "wool on 15 Jan")
  sharpen(tab, "wool on 15 Jan")
  expect text(tab, "#speech") == "Will wool fetch over 64p on 15 Jan? No. I see 1–64p."
}

// It's 29 January, and the ball gives seven details a fortnight.
fn open_fast_game() -> BrowserTab {
  open_save(Save { moves: rich + [:improve(:speed), :improve(:speed)] })
}

test "a faster ball loads each detail sooner" {
  tab = open_fast_game()
  tab.click("Sharpen wool on 26 Feb")
  wait(300ms)
  expect known(tab, "wool on 26 Feb") == "1–256p, could go either way"
  wait(100ms)
  expect known(tab, "wool on 26 Feb") == "129–256p, sure profit"
}

test "the last detail picks one of two prices, and no more can be spent there" {
  // Onions will fetch 23p, and cost 24p with their storage.
  tab = open_fast_game()
  for _ in 0..5 { sharpen(tab, "onions on 26 Feb") }
  expect text(tab, ".onions .hint") == "Over 32p? | Over 23p?"
  tab.click("Buy onions")
  expect text(tab, ".outcome") == "−22p to +41p each | −1p to +0p each"
  tab.click("Cancel")

  for _ in 0..2 { sharpen(tab, "onions on 26 Feb") }
  expect text(tab, "#speech") == "Will onions fetch over 23p on 26 Feb? No. I see 23p."
  expect text(tab, "#details") == "1 detail left"
  tab.click("Buy onions")
  expect text(tab, ".outcome") == "−22p to +41p each | −1p each"
}

// All that the page says while three details are loading, apart from the year's number.
fn while_loading(year: Year) -> List<Text> {
  tab = open_save(Save { year })
  tab.click("Sharpen candles on 29 Jan")
  tab.click("Let her choose")
  expect text(tab, ".queued") == "? | ? | ?"
  shown: List<Text> = [
    tab.screen().replace("{year}", ""),
    known(tab, "candles on 29 Jan") else panic("no band"),
  ]
  tab.click("Buy candles")
  stall = text(tab, "dialog")
  tab.close()
  shown + [stall]
}

test "nothing gives a detail away before it has loaded" {
  // These years open at the same prices, but candles fetch 100p on 29 January in one, and 24p in
  // the other.
  expect while_loading(1750) == while_loading(2888)
}

test "quick clicks wait their turn, and those beyond the trickle do nothing" {
  tab = open_game()
  for _ in 0..5 { tab.click("Sharpen onions on 15 Jan") }
  expect text(tab, "#details, .queued") == "0 details left | ???"
  wait(5s)
  expect known(tab, "onions on 15 Jan") == "25–32p, sure profit"
  expect text(tab, ".queued") == ""
}

test "details that are still loading arrive before the market closes" {
  tab = open_game()
  tab.click("Sharpen candles on 29 Jan")
  tab.click("Next market")
  wait(2s)
  expect text(tab, "#purse, #details") == "10p | 3 details left"
}

test "a whole queue of details arrives before the market closes" {
  // It takes both of these to make the clerk buy 18 sacks at 11p, which fetch 28p.
  tab = open_game()
  for _ in 0..2 { tab.click("Sharpen onions on 15 Jan") }
  tab.click("Next market")
  expect text(tab, "#purse") == "506p"
}

test "a reload in the middle of a detail doesn't spend it" {
  tab = open_game()
  tab.click("Sharpen candles on 29 Jan")
  tab.reload()
  expect text(tab, "#details") == "3 details left"
}

test "the seer spreads whatever details the player leaves to her" {
  tab = open_game()
  tab.click("Sharpen candles on 15 Jan")
  tab.click("Let her choose")
  wait(3s)
  expect known(tab, "onions on 15 Jan") == "1–32p, could go either way"
  expect known(tab, "candles on 15 Jan") == "1–64p, could go either way"
  expect known(tab, "wool on 15 Jan") == "1–128p, could go either way"
}

test "two tabs play one game, and a question doesn't outlive its market" {
  (first, second) = (open_game(), open_game())
  first.click("Sharpen candles on 29 Jan")
  second.click("Next market")
  wait(2s)
  expect text(first, "#date, #details") == "15 Jan 1750 | 3 details left"
  expect known(first, "candles on 29 Jan") == "1–128p, could go either way"
}

test "a tab that's behind doesn't sell the lot after the one that's pressed" {
  bought: List<Move> = [:buy(:wool, 2, 2), :buy(:candles, 2, 3), :next_market]
  tab = open_save(Save { moves: bought })
  miss_save(tab, Save { moves: bought + [:sell(0)] })
  tab.click("Sell now: 2 bales of wool, +76p")
  expect text(tab, "#store .stock span") == "3 crates of candles"
}

test "the seer doesn't answer a question that another tab has left no detail for" {
  tab = open_game()
  miss_save(tab, Save { moves: List.filled(3, Move.ask(:wool, 1)) })
  sharpen(tab, "candles on 29 Jan")
  expect text(tab, "#speech, #details")
    == "I see all of next year, dear, one yes or no at a time. Pick a band, and I’ll halve it."
      + " | 0 details left"
}

test "an old reckoning doesn't erase the game that has begun since" {
  tab = open_save(old_game_on("31 Dec"))
  miss_save(tab, Save { year: 1751, moves: idle_until("29 Jan") })
  tab.click("On to 1751")
  expect text(tab, "#date") == "29 Jan 1751"
}

test "a tab that's behind asks again before it gives up a game" {
  tab = open_game()
  tab.click("New year")
  miss_save(tab, Save { year: 1066, moves: [:next_market] })
  tab.click("Start")
  expect tab.has_text(css("dialog"), "Starting one gives up your game of 1066.")
  tab.click("Start")
  expect text(tab, "#date, dialog") == "1 Jan 1751"
}

test "a tab that's behind plays on, even if the save is gone, damaged or can't be written" {
  set_time_limit(120s)
  tab = open_game()
  for is_full in [false, true] {
    for newer in [none, some("damaged"), some(`{"year":1750}`)] {
      tab.set_storage_full(false)
      tab.store(:local, "game", old_save)
      tab.reload()
      tab.store(:local, "game", newer, is_heard: false)
      tab.set_storage_full(is_full)
      for _ in 0..3 { tab.press("n") }

      // Damaged text is no newer game, so the one on show goes on from 12 March.
      expect text(tab, "#date") == if newer == "damaged" { "23 Apr 1750" } else { "29 Jan 1750" }
    }
  }
}

// Each way to change the saved game, as the buttons to press from 29 January with wool in store.
const presses: List<List<Text>> = [
  ["Sharpen wool on 26 Feb"],
  ["Let her choose"],
  ["Buy onions", "Buy"],
  ["Sell now: 2 bales of wool, +0p"],
  ["A faster ball for 300p"],
  ["A longer reach for 200p"],
  ["Do nothing"],
  ["Undo: buying 2 bales of wool"],
  ["Next market"],
  ["Sharpen wool on 26 Feb", "Sharpen wool on 26 Feb", "Next market"],
  ["New year", "Start"],
]

// It's 29 January, and two bales of wool are in store.
const with_wool: List<Move> = rich + [:buy(:wool, 4, 2)]

fn is_stored(tab: BrowserTab, save: Save) -> Bool {
  tab.stored(:local, "game") == json.encode(save)
}

test "a press changes only the game that's on show, and a tab that's behind catches up" {
  set_time_limit(240s)
  seen = Save { moves: with_wool }
  (newer, shown) = each(
    (Save { moves: with_wool }, ""),
    (Save { moves: with_wool + [:next_market] }, "12 Feb 1750 | 878p"),
    (Save { moves: with_wool + [:buy(:wool, 3, 1)] }, "29 Jan 1750 | 815p"),
    (Save { year: 1066 }, "1 Jan 1066 | 200p"),
  )

  tab = open_game()
  for labels in presses {
    hear_save(tab, seen)
    tab.reload()
    miss_save(tab, newer)
    for label in labels {
      if label == "Do nothing" { tab.type("The clerk’s orders", label) } else { tab.click(label) }
    }

    wait(3s)
    if newer == seen {
      expect not is_stored(tab, seen)
    } else {
      expect is_stored(tab, newer)
      expect text(tab, "#date, #purse, .queued, #speech b") == shown
      expect tab.value("The clerk’s orders") == "any_profit"
    }
  }
}

test "a tab that's behind buys no licence, and makes or takes back no promise" {
  set_time_limit(120s)
  promised = with_wool + [:buy_licence, :promise(:onions, 3, 5)]
  (moves, buttons) = each(
    (with_wool, licence),
    (promised, "Promise candles|Promise"),
    (promised, "Take back: 5 sacks of onions for 12 Feb"),
  )

  seen = Save { moves }
  newer = each(copy seen, Save { moves: moves + [:sell(0)] })
  tab = open_save(seen)
  miss_save(tab, newer)
  for label in buttons.split('|') { tab.click(label) }
  expect is_stored(tab, newer) == (newer != seen)
  expect tab.is_visible("Nothing but a cat.") == (newer != seen)
}

// A save as the published game wrote it, with every kind of move. Players have saves like this one,
// so it has to go on leading to the same game.
const old_save = `{"year":1750,"moves":[{"buy":["wool",2,2]},{"ask":["candles",2]},"next_market",`
  + `{"sell":0},"next_market",`
  + `{"improve":"speed"},{"improve":"reach"},{"instruct":"quarter"},`
  + `{"ask":["wool",4]},{"ask":["onions",5]},"next_market","next_market","next_market"]}`

// That game, left alone from 12 March until a later date.
fn old_game_on(date: Str) -> Save {
  Save { moves: idle_until(date, earlier: json.decode<Save>(old_save).moves) }
}

test "an old save leads to the game that it always did" {
  tab = open_stored(old_save)
  expect text(tab, "#date, #purse, #details") == "12 Mar 1750 | 2,683p | 5 details left"
  expect text(tab, "#shop small") == "5 → 7 details a fortnight | 3 → 4 markets ahead"
  expect tab.value("The clerk’s orders") == "quarter"
  tab.click("Ledger")
  expect text(tab, "tbody td:first-child, tbody b")
    == [
      "20 sacks of onions | +700p",
      "8 sacks of onions | +272p",
      "6 bales of wool | +1,104p",
      "4 crates of candles | +264p",
      "7 crates of candles | +567p",
      "2 bales of wool | +76p",
    ].join(" | ")
}

test "an old save is written back as it was, with its next move and its hindsight" {
  tab = open_stored(old_save)
  tab.press("n")
  expect tab.stored(:local, "game")
    == old_save.replace(`"next_market"]}`, `"next_market","next_market"],"has_hindsight":false}`)
}

test "a save needs neither a year nor moves" {
  (save, shown) = each(
    (`{}`, "1 Jan 1750"),
    (`{"year":1782}`, "1 Jan 1782"),
    (`{"moves":["next_market"]}`, "15 Jan 1750"),
  )

  expect text(open_stored(save), "#date, .notice") == shown
}

test "a year's record outlasts a reload, and the year can't be played past its end" {
  tab = open_save(old_game_on("17 Dec"))
  for _ in 0..2 { tab.press("n") }
  expect is_stored(tab, Save { ..old_game_on("31 Dec"), has_hindsight: false })
  expect tab.stored(:local, "fortunes")
    == `{"best":[[1750,2683]],"best_with_hindsight":[],"seen":[1750]}`

  hear_save(tab, Save { moves: idle_until("31 Dec") })
  tab.reload()
  expect text(tab, "#record") == "Hopeful Peddler takes 1,000p. Your record for 1750 is 2,683p."
}
