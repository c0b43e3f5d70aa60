import test_tabs { css, wait }
import ../helpers {
  buy_by_hand, fill_in, licence, open_game, open_licensed_game, open_rich_game, sharpen, text,
}

with test_tabs

test "a gamble shows its costs and risks, and can lose" {
  tab = open_rich_game()
  fill_in(tab, "Buy candles", day: 4, quantity: 4)
  expect text(tab, ".outcome") == "−100p to +27p each | −101p to +26p each"
  expect text(tab, "#bill dd") == "400p | 8p | −404p | +104p"
  tab.click("Buy")
  expect text(tab, "#purse") == "602p"
  tab.click("Next market")
  tab.click("Next market")
  expect text(tab, "#purse, #takings li > *") == "798p | 4 crates of candles at 49p | −212p"
}

test "the amount is cut to what the purse can pay for" {
  tab = open_game()
  tab.click("Buy onions")
  expect text(tab, "#amount") == "18 sacks of onions, of 20 for sale"
  tab.click(css("#due-2"))
  tab.type("How many", "19")
  expect text(tab, "#amount") == "16 sacks of onions, of 20 for sale"
  expect tab.value("How many") == "16"
  tab.click("Buy")
  tab.click("Buy wool")
  expect tab.is_visible("Your purse can’t pay for a bale and its storage.")
    and tab.is_disabled("Buy")
  tab.click("Cancel")
  expect text(tab, "#purse") == "8p"
}

test "a market that's bought out leaves nothing for the clerk" {
  tab = open_game()
  sharpen(tab, "candles on 29 Jan")
  tab.click("Buy candles")
  expect tab.is_checked(css("#due-2"))
  tab.click("Buy")
  expect text(tab, "#clerk p") == "He sees a sure profit, but you’ve bought all there is."
  tab.click("Buy candles")
  expect tab.is_visible("You’ve bought all there is today.")
}

test "a double click hands back one lot, at no cost" {
  tab = open_rich_game()
  for good in ["onions", "wool"] { buy_by_hand(tab, good) }
  tab.double_click("Sell now: 20 sacks of onions, +0p")
  expect text(tab, "#purse, #store .stock span") == "632p | 6 bales of wool"
  expect text(tab, "#takings .stock") == "10 crates of candles at 100p"
}

test "the stall closes when another tab leaves the market" {
  (first, second) = (open_game(), open_game())
  first.click("Sharpen wool on 15 Jan")
  first.click("Buy wool")
  wait(1s)
  expect first.is_visible("Cancel")
  second.click("Next market")
  wait(1s)
  expect not first.is_visible("Cancel")
}

const bill = "#amount, #bill dd"

test "the stall opens on the safest day, and keeps an amount only until it closes" {
  tab = open_rich_game()
  sharpen(tab, "wool on 26 Feb")
  opening = "6 bales of wool, of 6 for sale | 360p | 36p | +378p | +1,140p"
  tab.click("Buy wool")
  expect tab.is_checked(css("#due-4")) and text(tab, bill) == opening
  expect text(tab, "dialog h2, legend, #bill dt")
    == "Wool at 60p a bale | When will you sell? | Goods | Storage | At worst | At best"
  tab.type("How many", "2")
  tab.click(css("#due-3"))
  expect text(tab, bill) == "2 bales of wool, of 6 for sale | 120p | 6p | −124p | +386p"
  tab.click("Cancel")
  tab.click("Buy wool")
  expect tab.is_checked(css("#due-4")) and text(tab, bill) == opening
}

test "the customer opens on the soonest of the safest days, with all that each day allows" {
  tab = open_licensed_game()
  sooner = "8 crates of candles, of 10 wanted | 672p | −672p | +344p"
  later = "10 crates of candles, of 10 wanted | 200p | −200p | +430p"
  tab.click("Promise candles")
  expect tab.is_checked(css("#due-3")) and text(tab, bill) == sooner
  expect text(tab, "legend, #bill dt")
    == "When will you buy and deliver? | Deposit | At worst | At best"
  tab.click("Cancel")
  sharpen(tab, "candles on 26 Feb")
  tab.click("Promise candles")
  expect tab.is_checked(css("#due-4")) and text(tab, bill) == later
  tab.click(css("#due-3"))
  expect text(tab, bill) == sooner
  tab.click(css("#due-4"))
  expect text(tab, bill) == later
}

test "undoing the licence in another tab closes the customer's dialog, but not the stall" {
  (first, second) = (open_licensed_game(), open_game())
  second.click("Promise wool")
  expect text(second, "dialog h2") == "The navy pays 88p a bale"
  first.click("Undo: the licence")
  wait(1s)
  expect text(second, "#purse, dialog") == "1,010p" and not second.is_visible("Promise wool")
  first.click(licence)
  wait(1s)
  expect text(second, "#purse, dialog") == "710p" and second.is_visible("Promise wool")

  second.click("Buy wool")
  first.click("Undo: the licence")
  wait(1s)
  expect text(second, "#purse, dialog h2") == "1,010p | Wool at 60p a bale"
}
