// Which games have hindsight, and what they leave in the records.
import test_tabs { BrowserTab, css, wait }
import ./game { Move }
import ./helpers {
  buy_by_hand, finish, hear_save, open_game, open_save, open_stored, sharpen, text,
}
import ./starts { idle_until }

with test_tabs

// From 1 January 1750, this ends with 1,010p.
fn play_candle_year(tab: BrowserTab) {
  buy_by_hand(tab, "candles", day: 2)
  finish(tab)
}

fn start(tab: BrowserTab, year: Int) {
  tab.click("New year")
  tab.type("Year", "{year}")
  tab.click("Start")
}

fn has_hindsight(tab: BrowserTab) -> Bool { tab.is_visible("with hindsight") }

const wont_count = "You've seen some of this year's prices, so it won't count for the record."

fn only_try(year: Int) -> Text {
  "This is your only first try at {year}. Give it up, and that year will have no record."
}

fn warnings(tab: BrowserTab) -> List<Text> { tab.texts(css("dialog [aria-live] .warning")) }

// What New year warns of as it opens.
fn opening_warnings(tab: BrowserTab) -> List<Text> {
  tab.click("New year")
  shown = warnings(tab)
  tab.click("Cancel")
  shown
}

fn warns_of(tab: BrowserTab, year: Int) -> Bool {
  tab.click("New year")
  tab.type("Year", "{year}")
  shown = warnings(tab)
  tab.click("Cancel")
  shown.has(wont_count)
}

// The reckoning's sentences about the records, without the one about the next rank.
fn record_lines(tab: BrowserTab) -> Text {
  text(tab, "#record").cut_text("p. ").1 else panic("no records")
}

// A game that has only gone from market to market, as it was saved before there was hindsight.
fn open_old_game(date: Str, records: Str? = none) -> BrowserTab {
  open_stored(json.encode(Save { moves: idle_until(date), has_hindsight: none }), records: records)
}

const both = "Your record for 1750 is 200p. Your best for 1750 with hindsight is 1,010p."

test "a year's record is its first try, and later ones are kept apart" {
  set_time_limit(120s)
  tab = open_game()
  finish(tab)
  expect record_lines(tab) == "Your record for 1750 is 200p."
  expect not has_hindsight(tab)
  tab.click("Play 1750 again")
  expect has_hindsight(tab)
  tab.reload()
  expect has_hindsight(tab)
  play_candle_year(tab)
  expect text(tab, "#reckoning h2") == "Hopeful Peddler"
  expect record_lines(tab) == both
  tab.click("Play 1750 again")
  finish(tab)
  expect record_lines(tab) == both
  tab.click("On to 1751")
  expect not has_hindsight(tab)
  finish(tab)
  expect record_lines(tab) == "Your record for 1751 is 200p."
}

test "one detail in a game that's given up leaves its year with no record" {
  set_time_limit(120s)
  tab = open_game()
  sharpen(tab, "candles on 29 Jan")
  expect not warns_of(tab, 1751) and warns_of(tab, 1750)
  start(tab, 1750)
  play_candle_year(tab)
  expect record_lines(tab) == "Your best for 1750 with hindsight is 1,010p."
}

test "trading and giving orders at the first market don't use up the first try" {
  set_time_limit(120s)
  tab = open_game()
  buy_by_hand(tab, "onions", quantity: 1)
  tab.type("The clerk’s orders", "Do nothing")
  expect text(tab, "#purse") == "189p"
  expect not warns_of(tab, 1750)
  start(tab, 1750)
  play_candle_year(tab)
  expect record_lines(tab) == "Your record for 1750 is 1,010p."
}

test "an old best is the record, and an unfinished old save of its year can't beat it" {
  set_time_limit(120s)
  tab = open_stored(
    `{"year":1750,"moves":[{"buy":["candles",2,10]},"next_market"]}`,
    records: `{"best":[[1750,200]]}`,
  )
  expect text(tab, "#date, #hindsight, #purse") == "15 Jan 1750 | with hindsight | 10p"
  expect tab.count(css(".notice")) == 0
  finish(tab)
  expect record_lines(tab) == both
  tab.reload()
  expect record_lines(tab) == both
}

test "any other old save is a first try, and other years keep their bests" {
  tab = open_old_game("3 Dec", records: `{"best":[[1751,9000],[1066,0]]}`)
  tab.click("Next market")
  tab.reload()
  finish(tab)
  expect record_lines(tab) == "Your record for 1750 is 200p."
  expect tab.stored(:local, "fortunes")
    == `{"best":[[1751,9000],[1066,0],[1750,200]],"best_with_hindsight":[],"seen":[1750]}`
}

test "a finished old save that's missing from the records still sets its year's" {
  set_time_limit(120s)
  tab = open_old_game("31 Dec")
  expect not has_hindsight(tab)
  expect record_lines(tab) == "Your record for 1750 is 200p."
  tab.click("Play 1750 again")
  play_candle_year(tab)
  expect record_lines(tab) == both
}

test "a game with hindsight sets no record, even once the records are lost" {
  tab = open_old_game("3 Dec", records: `{"best":[[1750,9000]]}`)
  tab.click("Next market")
  tab.store(:local, "fortunes", none)
  tab.reload()
  finish(tab)
  expect record_lines(tab) == "Your best for 1750 with hindsight is 200p."
}

test "an old save's year is seen, though no move has been made in it since" {
  tab = open_stored(
    each(`{"year":1750,"moves":["next_market"]}`, `{"year":1750,"moves":[{"ask":["wool",1]}]}`)
  )
  expect not has_hindsight(tab) and warns_of(tab, 1750)
  start(tab, 1751)
  tab.reload()
  start(tab, 1750)
  expect has_hindsight(tab)
}

test "a detail that never arrived leaves the first try unused" {
  tab = open_game()
  tab.click("Sharpen candles on 29 Jan")
  start(tab, 1750)
  wait(2s)
  expect not has_hindsight(tab) and not warns_of(tab, 1750)
}

test "losing a save doesn't give its year another first try" {
  tab = open_game()
  tab.click("Next market")
  tab.store(:local, "game", each(none, some("damaged")))
  tab.reload()
  expect text(tab, "#date, #hindsight") == "1 Jan 1750 | with hindsight"
}

test "a tab that has missed the records still starts a seen year with hindsight" {
  tab = open_game()
  tab.store(:local, "fortunes", `{"best":[[1750,900],[1751,900]]}`, is_heard: false)
  tab.click(each("Next market", "New year"))
  if tab.is_visible("Start") { tab.click("Start") }
  expect has_hindsight(tab)
}

test "hindsight is known for as long as the page is open, even if nothing can be saved" {
  tab = open_game()
  tab.set_storage_full(true)
  tab.click("Next market")
  expect not has_hindsight(tab)
  start(tab, 1751)
  start(tab, 1750)
  expect has_hindsight(tab)
}

test "the word by the date and the warning fit a phone" {
  tab = open_old_game("27 Aug", records: `{"best":[[1750,200]]}`)
  tab.resize(360, 700)
  expect has_hindsight(tab) and not tab.overflows_horizontally(css("html"))
  tab.click("New year")
  tab.type("Year", "1750")
  expect not tab.overflows_horizontally(css("dialog"))
}

type Step = ask | give_orders | next_market | reload | start(Int)

const steps: List<Step> = [
  :give_orders, :reload, :start(1750), :ask, :reload, :next_market, :start(1751), :give_orders,
  :start(1750), :reload, :start(1750), :ask, :start(1751), :next_market, :reload, :give_orders,
  :start(1752), :start(1751), :next_market, :start(1752), :ask, :start(1752),
]

test "two tabs that take turns agree with a plain list of the games that were played" {
  set_time_limit(120s)
  tabs = [open_game(), open_game()]

  // Each game's year, and whether it has spent a detail or left its first market.
  var games: List<(Int, Bool)> = [(1750, false)]
  for turn, step in steps {
    tab = tabs[turn % 2]
    match step {
      :ask => {
        tab.click("Let her choose")
        wait(1s)
      }
      :give_orders => tab.type("The clerk’s orders", "Do nothing")
      :next_market => tab.click("Next market")
      :reload => tab.reload()
      :start(year) => {
        expect warns_of(tab, year) == games.has((year, true))
        start(tab, year)
        games.push((year, false))
      }
    }

    latest = games.size - 1
    if step is :ask | :next_market { games[latest].1 = true }
    for other in tabs {
      expect has_hindsight(other) == games[..latest].has((games[latest].0, true))
    }
  }
}

test "an undo changes neither a game's hindsight nor what its year has shown" {
  is_second = each(false, true)
  tab = open_save(Save { moves: [:buy(:onions, 1, 1)], has_hindsight: is_second })
  tab.click("Undo: buying 1 sack of onions")
  tab.reload()
  expect has_hindsight(tab) == is_second and warns_of(tab, 1750) == is_second
  buy_by_hand(tab, "onions")
  sharpen(tab, "wool on 15 Jan")
  tab.press("u")
  expect text(tab, "#purse") == "200p"
  expect has_hindsight(tab) == is_second and warns_of(tab, 1750)
}

test "New year warns that the year on show will have no record, whatever is typed" {
  tab = open_old_game("3 Dec")
  tab.click("Next market")
  tab.click("New year")
  expect (text(tab, "#date"), tab.value("Year")) == ("17 Dec 1750", "1751")
  expect warnings(tab) == [only_try(1750)]
  tab.type("Year", "1750")
  expect warnings(tab) == [only_try(1750), wont_count]
  tab.type("Year", "")
  expect warnings(tab) == [only_try(1750)]
  tab.click("Cancel")
  finish(tab)
  expect record_lines(tab) == "Your record for 1750 is 200p."
  expect opening_warnings(tab).is_empty()
}

test "only a first try that has seen some prices has a record to lose" {
  tab = open_game()
  buy_by_hand(tab, "onions", day: 1, quantity: 10)
  expect text(tab, "#purse") == "90p" and opening_warnings(tab).is_empty()
  sharpen(tab, "candles on 29 Jan")
  expect opening_warnings(tab) == [only_try(1750)]
  start(tab, 1750)
  tab.click("Next market")
  expect has_hindsight(tab) and opening_warnings(tab).is_empty()
}

const some_moves: List<List<Move>> = [
  [],
  [:instruct(:rest), :buy(:onions, 1, 3), :sell(0)],
  [:ask(:wool, 9)],
  [:ask(:wool, 1)],
  idle_until("15 Jan"),
  idle_until("17 Dec"),
  idle_until("31 Dec"),
]

// This doesn't know when the warning is due. It gives each game up, and sees what that cost.
test "New year warns exactly when starting would lose a year its record" {
  set_time_limit(240s)
  (hindsight, stored_records) = each(
    (some(false), `{}`),
    (some(true), `{"seen":[1066]}`),
    (none, `{}`),
    (none, `{"seen":[1066]}`),
  )

  tab = open_game()
  for moves in some_moves {
    // The game arrives from another tab while the dialog is open.
    tab.click("New year")
    tab.store(:local, "fortunes", stored_records)
    hear_save(tab, Save { year: 1066, moves, has_hindsight: hindsight })
    could_set_record = tab.is_visible("Next market") and not has_hindsight(tab)
    was_warned = warnings(tab).has(only_try(1066))
    tab.type("Year", "1066")
    tab.click("Start")
    expect was_warned == (could_set_record and has_hindsight(tab))
  }
}

test "the warning comes as soon as a detail arrives, even with the dialog open" {
  tab = open_game()
  tab.click("Sharpen candles on 29 Jan")
  tab.click("New year")
  expect warnings(tab).is_empty()
  wait(1s)
  expect warnings(tab) == [only_try(1750)]
}
