// Which games have hindsight, and what they leave in the records.
import test_tabs { BrowserTab }
import ./helpers { finish, open_game, open_save, sharpen, text }

with test_tabs

// From 1 January 1750, this ends with 1,010p.
fn play_candle_year(tab: BrowserTab) {
  tab.click("Buy candles")
  tab.click(test_tabs.css("#due-2"))
  tab.click("Buy")
  finish(tab)
}

fn start(tab: BrowserTab, year: Int) {
  tab.click("New year")
  tab.type("Year", "{year}")
  tab.click("Start")
}

// The reckoning's sentences about the records, without the one about the next rank.
fn records(tab: BrowserTab) -> Text {
  text(tab, "#record").cut_text("p. ").1 else panic("no records")
}

// Both are as the page wrote them before there was hindsight.
fn open_old(save: Str, fortunes: Str) -> BrowserTab {
  tab = open_game()
  tab.store(:local, "fortunes", fortunes)
  tab.store(:local, "game", save)
  tab.reload()
  tab
}

fn idle_save(markets: Int) -> Text {
  `{"year":1750,"moves":[` + List.filled(markets, `"next_market"`).join(",") + "]}"
}

const both = "Your record for 1750 is 200p. Your best for 1750 with hindsight is 1,010p."

test "a year's record is its first try, and later ones are kept apart" {
  set_time_limit(120s)
  tab = open_game()
  finish(tab)
  expect records(tab) == "Your record for 1750 is 200p."
  tab.click("Play 1750 again")
  tab.reload()
  play_candle_year(tab)
  expect text(tab, "#reckoning h2") == "Hopeful Peddler"
  expect records(tab) == both
  tab.click("Play 1750 again")
  finish(tab)
  expect records(tab) == both
  tab.click("On to 1751")
  finish(tab)
  expect records(tab) == "Your record for 1751 is 200p."
}

test "one detail in a game that's given up leaves its year with no record" {
  tab = open_game()
  sharpen(tab, "candles on 29 Jan")
  start(tab, 1750)
  play_candle_year(tab)
  expect records(tab) == "Your best for 1750 with hindsight is 1,010p."
}

test "trading and giving orders at the first market don't use up the first try" {
  tab = open_game()
  tab.click("Buy onions")
  tab.type("How many", "1")
  tab.click("Buy")
  tab.type("The clerk’s orders", "Buy nothing")
  expect text(tab, "#purse") == "189p"
  start(tab, 1750)
  play_candle_year(tab)
  expect records(tab) == "Your record for 1750 is 1,010p."
}

test "an old best is the record, and an unfinished old save of its year can't beat it" {
  tab = open_old(
    `{"year":1750,"moves":[{"buy":["candles",2,10]},"next_market"]}`,
    `{"best":[[1750,200]]}`,
  )
  expect text(tab, "#date, #purse") == "15 Jan 1750 | 10p"
  finish(tab)
  expect records(tab) == both
  tab.reload()
  expect records(tab) == both
}

test "any other old save is a first try, and other years keep their bests" {
  tab = open_old(idle_save(24), `{"best":[[1751,9000],[1066,0]]}`)
  tab.click("Next market")
  tab.reload()
  finish(tab)
  expect records(tab) == "Your record for 1750 is 200p."
  expect tab.stored(:local, "fortunes")
    == `{"best":[[1751,9000],[1066,0],[1750,200]],"best_with_hindsight":[],"seen":[1750]}`
}

test "a finished old save that's missing from the records still sets its year's" {
  tab = open_save(idle_save(26))
  expect records(tab) == "Your record for 1750 is 200p."
  tab.click("Play 1750 again")
  play_candle_year(tab)
  expect records(tab) == both
}

test "a game with hindsight sets no record, even once the records are lost" {
  tab = open_old(idle_save(24), `{"best":[[1750,9000]]}`)
  tab.click("Next market")
  tab.store(:local, "fortunes", none)
  tab.reload()
  finish(tab)
  expect records(tab) == "Your best for 1750 with hindsight is 200p."
}
