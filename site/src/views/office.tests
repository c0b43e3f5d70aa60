import test_tabs { css }
import ../helpers { open_game, open_rich_game, open_save, sharpen, text }

with test_tabs

test "the clerk says what he'll buy, and then does just that" {
  tab = open_game()
  expect text(tab, "#clerk p") == "He won’t buy until a whole band is above its dashed line."
  sharpen(tab, "candles on 29 Jan")
  expect text(tab, "#next-note") == "2 unused details will be lost"
  expect text(tab, "#clerk .stock > *, #clerk b")
    == "10 crates of candles | 190p, to sell on 29 Jan | +460p"
  tab.click("Next market")
  expect text(tab, "#store .stock > *") == "10 crates of candles | 29 Jan: +460p to +1,090p"
  tab.click("Next market")
  expect text(tab, "#takings li > *") == "10 crates of candles at 100p | +810p"
  expect text(tab, "#store p") == "Nothing but a cat."
  tab.click("Next market")
  expect text(tab, "#takings") == ""
}

test "what a lot in store can make narrows with its band" {
  // Ten crates cost 190p with their storage.
  tab = open_game()
  tab.click("Buy candles")
  tab.click(css("#due-2"))
  tab.click("Buy")
  expect text(tab, "#store .stock small") == "29 Jan: −180p to +1,090p"
  sharpen(tab, "candles on 29 Jan")
  expect text(tab, "#store .stock small") == "29 Jan: +460p to +1,090p"

  // The band is 97–112p after two more details at the next market.
  tab.click("Next market")
  for _ in 0..2 { sharpen(tab, "candles on 29 Jan") }
  expect text(tab, "#store .stock small") == "29 Jan: +780p to +930p"
}

test "selling early makes what its button says" {
  tab = open_game()
  sharpen(tab, "candles on 29 Jan")
  tab.click("Next market")
  tab.click("Sell now: 10 crates of candles, +150p")
  expect text(tab, "#purse, #takings b") == "350p | +150p"
  tab.click("Ledger")
  expect text(tab, "tbody td")
    == "10 crates of candles | 1 Jan at 17p | 15 Jan at 33p | 10p | You | +150p"
}

test "lots of one good that sell on the same day are added up" {
  tab = open_rich_game()
  sharpen(tab, "wool on 26 Feb")
  for _ in 0..2 { tab.click("Next market") }

  // Six bales cost 396p with their storage, and six more cost 390p.
  expect text(tab, "#takings li > *") == "12 bales of wool at 250p | +2,214p"
}

test "the clerk can be told to do nothing" {
  tab = open_game()
  sharpen(tab, "candles on 29 Jan")
  tab.type("The clerk’s orders", "Do nothing")
  expect text(tab, "#clerk p") == "He has his feet up, as you asked."
  tab.click("Next market")
  expect text(tab, "#purse") == "200p"
}

test "the clerk holds out at later markets too, and after a reload" {
  tab = open_game()
  tab.type("The clerk’s orders", "Hold out for a sure 25%")
  for _ in 0..6 { tab.click("Next market") }
  tab.reload()
  expect tab.value("The clerk’s orders") == "quarter"

  // A sack costs 22p with its storage, and is sure to fetch 25p, which is 14% more.
  for _ in 0..3 { sharpen(tab, "onions on 23 Apr") }
  expect text(tab, "#clerk p")
    == "There’s a sure profit, but it’s less than you told him to hold out for."
  tab.type("The clerk’s orders", "Hold out for a sure 10%")
  expect text(tab, "#clerk .stock > *, #clerk b")
    == "9 sacks of onions | 198p, to sell on 23 Apr | +27p"
}

test "a longer reach opens another day, but can't be bought with the opening purse" {
  tab = open_game()
  expect tab.is_disabled("A longer reach for 200p")
  sharpen(tab, "candles on 29 Jan")
  for _ in 0..2 { tab.click("Next market") }
  expect text(tab, "#shop p") == "Paid from profits. You can spare 810p."
  expect not tab.is_visible("Sharpen wool on 12 Mar")
  tab.click("A longer reach for 200p")
  expect tab.is_visible("Sharpen wool on 12 Mar")
}

test "the clerk says when he's short of money" {
  tab = open_game()
  sharpen(tab, "candles on 29 Jan")
  tab.click("Next market")
  expect text(tab, "#purse, #clerk p")
    == "10p | He sees a sure profit, but your purse can’t pay for it."
}

test "the glassblower sells each grade in turn, until he's sold out" {
  tab = open_rich_game()
  sharpen(tab, "wool on 26 Feb")
  for _ in 0..2 { tab.click("Next market") }
  for cost in [300, 500, 700] { tab.click("A faster ball for {cost}p") }
  for cost in [200, 350, 500] { tab.click("A longer reach for {cost}p") }
  expect text(tab, "#shop small") == "10 details a fortnight | 6 markets ahead"
  expect text(tab, "#shop li .muted") == "Sold out | Sold out"
  expect text(tab, "#purse, #details") == "674p | 10 details left"
  expect tab.is_visible("Sharpen wool on 21 May") and not tab.is_visible("Sharpen wool on 4 Jun")
}

test "no longer reach is sold once the ball sees the year's last market" {
  // It's 19 November, so a reach of 3 is the last that shows anything new.
  tab = open_save(`{"moves":[{"buy":["candles",2,10]}` + `,"next_market"`.repeat(23) + "]}")
  tab.click("A longer reach for 200p")
  expect tab.is_visible("Sharpen wool on 31 Dec")
  expect text(tab, "#shop small") == "3 → 5 details a fortnight | 3 markets ahead"
  expect text(tab, "#shop button, #shop li .muted") == "300p | No further to see"
}

test "a double click buys one improvement" {
  tab = open_rich_game()
  tab.double_click("A faster ball for 300p")
  expect text(tab, "#purse, #details") == "710p | 5 details left"
  expect text(tab, "#shop small") == "5 → 7 details a fortnight | 2 → 3 markets ahead"
}
