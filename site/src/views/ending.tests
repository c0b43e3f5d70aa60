import math
import test_tabs { BrowserTab, css, role, wait }
import ../helpers {
  buy_by_hand, finish, known, licence, open_game, open_licensed_game, open_rich_game, open_save,
  promise_by_hand, sharpen, text,
}
import ../save { Save }
import ../starts { idle_until, licensed }

with test_tabs

test "the reckoning and the ledger account for a whole year" {
  set_time_limit(120s)
  tab = open_rich_game()
  tab.click("A longer reach for 200p")
  tab.click("Next market")
  buy_by_hand(tab, "wool")
  finish(tab)
  expect text(tab, "#date, #reckoning h2") == "31 Dec 1750 | Hopeful Peddler"
  expect text(tab, "#reckoning b") == "200p | +810p | +1,110p | −200p | 1,920p"
  expect text(tab, "#record")
    == "Respectable Stallholder takes 5,000p. Your record for 1750 is 1,920p."

  tab.click("Ledger")
  expect text(tab, "tbody td")
    == "6 bales of wool | 12 Feb at 62p | 26 Feb at 250p | 18p | You | +1,110p"
      + " | 10 crates of candles | 1 Jan at 17p | 29 Jan at 100p | 20p | Clerk | +810p"
  tab.click("Close")

  // A worse try at the same year leaves its record alone, and another year has its own.
  tab.click("Play 1750 again")
  finish(tab)
  expect text(tab, "#record")
    == "Hopeful Peddler takes 1,000p. Your record for 1750 is 1,920p."
      + " Your best for 1750 with hindsight is 200p."
  tab.click("On to 1751")
  expect text(tab, ".terms b") == "8p | 17p | 37p"
  finish(tab)
  expect text(tab, "#record") == "Hopeful Peddler takes 1,000p. Your record for 1751 is 200p."
}

test "the reckoning counts a promise and the licence, which doesn't outlast the year" {
  set_time_limit(120s)
  tab = open_licensed_game()
  promise_by_hand(tab, "wool", day: 4, quantity: 4)
  sharpen(tab, "wool on 26 Feb")
  for _ in 0..2 { tab.click("Next market") }
  expect text(tab, "#takings small, #takings b") == "Your promise, bought at 250p | −648p"
  finish(tab)
  expect text(tab, "#reckoning b") == "200p | +810p | −648p | −300p | 62p"
  expect text(tab, "#licence") == "" and not tab.is_visible("Promise wool")
  tab.click("On to 1751")
  expect tab.is_disabled(licence) and not tab.is_visible("Promise wool")
}

test "the reckoning counts the clerk's promises among his sure things" {
  moves = licensed + [:promise(:wool, 3, 4), :ask(:wool, 3), :ask(:wool, 3)]
  tab = open_save(Save { moves: idle_until("31 Dec", earlier: moves) })
  expect text(tab, "#reckoning b") == "200p | +862p | +104p | −300p | 866p"
}

test "each rank is won with just the purse that it takes" {
  ranks = [1000, 5000, 10_000, 14_000, 17_000, 23_000].map(
    purse => (rank_for(purse - 1), rank_for(purse))
  )
  expect ranks == [
    (:sweeper, :peddler), (:peddler, :stallholder), (:stallholder, :merchant), (:merchant, :baron),
    (:baron, :owner), (:owner, :contractor),
  ]
  expect rank_for(23_000).title == "Owner of Next Week"
}

// The spinner's dots are cream, and nothing else on their ring is as bright.
fn has_spinner(tab: BrowserTab) -> Bool {
  wait(1s)
  scale = tab.bounding_box(css(".tent canvas")).width / 280.0
  List.filled_by(10, dot => F64(dot) * math.tau / 10.0).any(angle => {
    (x, y) = (140.0 + angle.cos() * 19.0, 166.0 + angle.sin() * 19.0)
    tab.color_at(css(".tent canvas"), x * scale, y * scale).g > 180
  })
}

test "the ball's spinner stops once the year has loaded" {
  tab = open_save(Save { moves: idle_until("17 Dec") })
  expect has_spinner(tab)
  tab.click("Next market")
  expect not has_spinner(tab)
  tab.click("On to 1751")
  expect has_spinner(tab)
}

test "the year after 9999 is year 1" {
  tab = open_save(Save { year: 9999 })
  tab.click("New year")
  expect tab.value("Year") == "1"
}

test "9999 has its record and leads on to year 1, even after a Mute that couldn't be saved" {
  set_time_limit(120s)
  tab = open_save(Save { year: 9999 })
  finish(tab)
  expect text(tab, "#record") == "Hopeful Peddler takes 1,000p. Your record for 9999 is 200p."
  expect tab.is_visible("On to 1")
  tab.set_storage_full(true)
  tab.click("Mute")
  expect tab.is_visible("Unmute") and tab.count(role(:alert)) == 0
  tab.reload()
  expect tab.is_visible("Mute")
  tab.set_storage_full(false)
  tab.click("On to 1")
  expect text(tab, "#date, #hindsight, #purse") == "1 Jan 1 | 200p"
}

test "an empty ledger says so" {
  tab = open_game()
  tab.click("Ledger")
  expect tab.is_visible("Nothing has been sold yet.")
}

test "a new year needs a real number, and drops what was loading" {
  tab = open_rich_game()
  tab.click("New year")
  tab.type("Year", "0")
  expect tab.is_disabled("Start")
  tab.click("Cancel")
  expect text(tab, "#purse") == "1,010p"

  tab.click("Sharpen wool on 12 Feb")
  tab.click("New year")
  tab.type("Year", "1066")
  tab.click("Start")
  expect text(tab, "#date, #purse, #details") == "1 Jan 1066 | 200p | 3 details left"
  expect known(tab, "wool on 15 Jan") == "1–256p, could go either way"
}
