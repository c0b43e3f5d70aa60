import test_tabs { css, role }
import ../helpers {
  buy_by_hand, open_game, open_licensed_game, open_rich_game, promise_by_hand, sharpen, text,
}

with test_tabs

test "the clerk says what he'll buy, and then does just that" {
  tab = open_game()
  expect text(tab, "#clerk p") == "He won’t buy until a whole band is above its dashed line."
  sharpen(tab, "candles on 29 Jan")
  expect text(tab, "#next-note") == "2 unused details will be lost"
  expect text(tab, "#clerk .stock > *, #clerk b")
    == "10 crates of candles | 190p, to sell on 29 Jan | +460p"
  tab.click("Next market")
  expect text(tab, "#store .stock > *") == "10 crates of candles | 29 Jan: +460p to +1,090p"
  tab.click("Next market")
  expect text(tab, "#takings li > *") == "10 crates of candles at 100p | +810p"
  expect text(tab, "#store p") == "Nothing but a cat."
  tab.click("Next market")
  expect text(tab, "#takings") == ""
}

test "what a lot in store can make narrows with its band" {
  // Ten crates cost 190p with their storage.
  tab = open_game()
  buy_by_hand(tab, "candles", day: 2)
  expect text(tab, "#store .stock small") == "29 Jan: −180p to +1,090p"
  sharpen(tab, "candles on 29 Jan")
  expect text(tab, "#store .stock small") == "29 Jan: +460p to +1,090p"

  // The band is 97–112p after two more details at the next market.
  tab.click("Next market")
  for _ in 0..2 { sharpen(tab, "candles on 29 Jan") }
  expect text(tab, "#store .stock small") == "29 Jan: +780p to +930p"
}

test "selling early makes what its button says" {
  tab = open_game()
  sharpen(tab, "candles on 29 Jan")
  tab.click("Next market")
  tab.click("Sell now: 10 crates of candles, +150p")
  expect text(tab, "#purse, #takings b") == "350p | +150p"
  tab.click("Ledger")
  expect text(tab, "tbody td")
    == "10 crates of candles | 1 Jan at 17p | 15 Jan at 33p | 10p | You | +150p"
}

test "lots of one good that sell on the same day are added up" {
  tab = open_rich_game()
  sharpen(tab, "wool on 26 Feb")
  for _ in 0..2 { tab.click("Next market") }

  // Six bales cost 396p with their storage, and six more cost 390p.
  expect text(tab, "#takings li > *") == "12 bales of wool at 250p | +2,214p"
}

test "the clerk can be told to do nothing" {
  tab = open_game()
  sharpen(tab, "candles on 29 Jan")
  tab.type("The clerk’s orders", "Do nothing")
  expect text(tab, "#clerk p") == "He has his feet up, as you asked."
  tab.click("Next market")
  expect text(tab, "#purse") == "200p"
}

test "the clerk holds out at later markets too, and after a reload" {
  tab = open_game()
  tab.type("The clerk’s orders", "Hold out for a sure 25%")
  for _ in 0..6 { tab.click("Next market") }
  tab.reload()
  expect tab.value("The clerk’s orders") == "quarter"

  // A sack costs 22p with its storage, and is sure to fetch 25p, which is 14% more.
  for _ in 0..3 { sharpen(tab, "onions on 23 Apr") }
  expect text(tab, "#clerk p")
    == "There’s a sure profit, but it’s less than you told him to hold out for."
  tab.type("The clerk’s orders", "Hold out for a sure 10%")
  expect text(tab, "#clerk .stock > *, #clerk b")
    == "9 sacks of onions | 198p, to sell on 23 Apr | +27p"
}

test "the clerk says when he's short of money" {
  tab = open_game()
  sharpen(tab, "candles on 29 Jan")
  tab.click("Next market")
  expect text(tab, "#purse, #clerk p")
    == "10p | He sees a sure profit, but your purse can’t pay for it."
}

const planned = "#clerk h2, #clerk p, #clerk .stock > *, #clerk b"
const taken = "#takings .stock > *, #takings b"

test "the clerk says what he'll promise, and it shows as a promise once it's kept" {
  tab = open_licensed_game()
  for _ in 0..2 { sharpen(tab, "wool on 12 Feb") }
  expect text(tab, planned)
    == "Your clerk will promise | 6 bales of wool | A promise for 12 Feb, at 88p | +144p"
  tab.click("Next market")
  expect text(tab, "#purse, .wool .terms b") == "866p | 62p"
  expect text(tab, taken) == "6 bales of wool | Clerk’s promise, bought at 62p | +156p"
  tab.click("Buy wool")
  expect text(tab, "#amount") == "6 bales of wool, of 6 for sale"
  tab.click("Cancel")
  tab.click("Ledger")
  expect text(tab, "tbody tr:first-child td")
    == "Promise of 6 bales of wool | 12 Feb at 62p | 12 Feb at 88p | 0p | Clerk | +156p"
  tab.click("Close")
  tab.click("Next market")
  expect text(tab, "#takings") == ""
}

test "the clerk promises what the player leaves, and each is counted under its maker" {
  tab = open_licensed_game()
  for quantity in [3, 1] { promise_by_hand(tab, "wool", day: 3, quantity: quantity) }
  for _ in 0..2 { sharpen(tab, "wool on 12 Feb") }
  tab.reload()
  expect text(tab, planned)
    == "Your clerk will promise | 2 bales of wool | A promise for 12 Feb, at 88p | +48p"
  tab.click("Next market")
  expect text(tab, "#purse") == "866p"
  expect text(tab, taken)
    == "4 bales of wool | Your promise, bought at 62p | +104p"
      + " | 2 bales of wool | Clerk’s promise, bought at 62p | +52p"
  tab.click("Ledger")
  expect text(tab, "tbody td:nth-child(n + 5)")
    == "Clerk | +52p | You | +26p | You | +78p | Clerk | +810p"
}

test "the clerk's orders go for his promises too" {
  tab = open_licensed_game()
  tab.click("A faster ball for 300p")
  for _ in 0..3 { sharpen(tab, "onions on 12 Feb") }
  expect text(tab, planned)
    == "Your clerk | He’s waiting for a whole band above its dashed line, or below its solid one."
  sharpen(tab, "onions on 12 Feb")
  sacks = "Your clerk will promise | 20 sacks of onions | A promise for 12 Feb, at 22p | +40p"
  expect text(tab, planned) == sacks
  tab.type("The clerk’s orders", "Hold out for a sure 25%")
  expect text(tab, planned)
    == "Your clerk | There’s a sure profit, but it’s less than you told him to hold out for."
  tab.type("The clerk’s orders", "Do nothing")
  expect text(tab, planned) == "Your clerk | He has his feet up, as you asked."
  tab.type("The clerk’s orders", "Hold out for a sure 10%")
  expect text(tab, planned) == sacks
  tab.click("Next market")
  expect text(tab, "#purse") == "470p"
}

test "the clerk buys and promises at the same market" {
  tab = open_licensed_game()
  for day in ["26 Feb", "12 Feb", "12 Feb"] { sharpen(tab, "wool on {day}") }
  expect text(tab, planned)
    == "Your clerk will buy and promise | 6 bales of wool | 396p, to sell on 26 Feb | +378p"
      + " | 6 bales of wool | A promise for 12 Feb, at 88p | +144p"
  tab.click("Next market")
  expect text(tab, "#purse") == "470p"
  for _ in 0..2 { sharpen(tab, "wool on 12 Mar") }
  expect text(tab, "#clerk .stock > *")
    == "6 bales of wool | 390p, to sell on 26 Feb | 6 bales of wool | A promise for 12 Mar, at 88p"
  tab.click("Next market")
  expect text(tab, "#purse, #promises small, #promises button")
    == "3,080p | 12 Mar: +144p to +522p | Deposit 0p"
  expect text(tab, planned)
    == "Your clerk | He sees a sure promise, but the customer wants no more."
  tab.click("Next market")
  expect text(tab, "#purse") == "3,440p"

  // The ledger has sales and promises together, with the latest first.
  tab.click("Ledger")
  expect text(tab, "tbody b") == "+360p | +1,110p | +1,104p | +156p | +810p"
}

test "the takings list a sale before a promise, and the ledger sorts them by profit" {
  tab = open_licensed_game()
  buy_by_hand(tab, "candles", day: 3, quantity: 1)
  promise_by_hand(tab, "wool", day: 3, quantity: 2)
  tab.click("Next market")
  expect text(tab, "#date, #purse") == "12 Feb 1750 | 697p"
  expect text(tab, "#takings span, #takings b")
    == "1 crate of candles at 36p | −65p | 2 bales of wool | +52p"
  tab.click("Ledger")
  expect text(tab, "tbody b") == "+52p | −65p | +810p"
  tab.click(role(:button, "Profit"))
  expect text(tab, "tbody b") == "−65p | +52p | +810p"
  tab.click(role(:button, "Profit"))
  expect text(tab, "tbody b") == "+810p | +52p | −65p"
}
