import test_tabs { css, wait }
import ../helpers { buy_by_hand, fill_in, open_game, open_rich_game, sharpen, text }

with test_tabs

test "a gamble shows its costs and risks, and can lose" {
  tab = open_rich_game()
  fill_in(tab, "Buy candles", day: 4, quantity: 4)
  expect text(tab, ".outcome") == "−100p to +27p each | −101p to +26p each"
  expect text(tab, "#bill dd") == "400p | 8p | −404p | +104p"
  tab.click("Buy")
  expect text(tab, "#purse") == "602p"
  tab.click("Next market")
  tab.click("Next market")
  expect text(tab, "#purse, #takings li > *") == "798p | 4 crates of candles at 49p | −212p"
}

test "the amount is cut to what the purse can pay for" {
  tab = open_game()
  tab.click("Buy onions")
  expect text(tab, "#amount") == "18 sacks of onions, of 20 for sale"
  tab.click(css("#due-2"))
  tab.type("How many", "19")
  expect text(tab, "#amount") == "16 sacks of onions, of 20 for sale"
  expect tab.value("How many") == "16"
  tab.click("Buy")
  tab.click("Buy wool")
  expect tab.is_visible("Your purse can’t pay for a bale and its storage.")
    and tab.is_disabled("Buy")
  tab.click("Cancel")
  expect text(tab, "#purse") == "8p"
}

test "a market that's bought out leaves nothing for the clerk" {
  tab = open_game()
  sharpen(tab, "candles on 29 Jan")
  tab.click("Buy candles")
  expect tab.is_checked(css("#due-2"))
  tab.click("Buy")
  expect text(tab, "#clerk p") == "He sees a sure profit, but you’ve bought all there is."
  tab.click("Buy candles")
  expect tab.is_visible("You’ve bought all there is today.")
}

test "a double click hands back one lot, at no cost" {
  tab = open_rich_game()
  for good in ["onions", "wool"] { buy_by_hand(tab, good) }
  tab.double_click("Sell now: 20 sacks of onions, +0p")
  expect text(tab, "#purse, #store .stock span") == "632p | 6 bales of wool"
  expect text(tab, "#takings .stock") == "10 crates of candles at 100p"
}

test "the stall closes when another tab leaves the market" {
  (first, second) = (open_game(), open_game())
  first.click("Sharpen wool on 15 Jan")
  first.click("Buy wool")
  wait(1s)
  expect first.is_visible("Cancel")
  second.click("Next market")
  wait(1s)
  expect not first.is_visible("Cancel")
}
