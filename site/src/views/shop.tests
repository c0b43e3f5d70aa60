import test_tabs
import ../helpers { licence, open_game, open_rich_game, open_save, sharpen, text }
import ../save { Save }
import ../starts { idle_until, rich }

with test_tabs

test "a longer reach opens another day, but can't be bought with the opening purse" {
  tab = open_game()
  expect tab.is_disabled("A longer reach for 200p")
  sharpen(tab, "candles on 29 Jan")
  for _ in 0..2 { tab.click("Next market") }
  expect text(tab, "#shop p") == "Paid from profits. You can spare 810p."
  expect not tab.is_visible("Sharpen wool on 12 Mar")
  tab.click("A longer reach for 200p")
  expect tab.is_visible("Sharpen wool on 12 Mar")
}

test "the glassblower sells each grade in turn, until he's sold out" {
  tab = open_rich_game()
  sharpen(tab, "wool on 26 Feb")
  for _ in 0..2 { tab.click("Next market") }
  for cost in [300, 500, 700] { tab.click("A faster ball for {cost}p") }
  for cost in [200, 350, 500] { tab.click("A longer reach for {cost}p") }
  expect text(tab, "#shop small") == "10 details a fortnight | 6 markets ahead"
  expect text(tab, "#shop li .muted") == "Sold out | Sold out"
  expect text(tab, "#purse, #details") == "674p | 10 details left"
  expect tab.is_visible("Sharpen wool on 21 May") and not tab.is_visible("Sharpen wool on 4 Jun")
}

test "no longer reach is sold once the ball sees the year's last market" {
  // On 19 November, a reach of 3 is the last that shows anything new.
  tab = open_save(Save { moves: idle_until("19 Nov", earlier: rich) })
  tab.click("A longer reach for 200p")
  expect tab.is_visible("Sharpen wool on 31 Dec")
  expect text(tab, "#shop small") == "3 → 5 details a fortnight | 3 markets ahead"
  expect text(tab, "#shop button, #shop li .muted") == "300p | No further to see"
}

test "a double click buys one improvement" {
  tab = open_rich_game()
  tab.double_click("A faster ball for 300p")
  expect text(tab, "#purse, #details") == "710p | 5 details left"
  expect text(tab, "#shop small") == "5 → 7 details a fortnight | 2 → 3 markets ahead"
}

test "the opening purse can't buy a licence, and nothing can be promised without one" {
  tab = open_game()
  expect tab.is_disabled(licence) and not tab.is_visible("Promise wool")
  sharpen(tab, "candles on 29 Jan")
  for _ in 0..2 { tab.click("Next market") }
  expect not tab.is_visible("Promise wool") and text(tab, "#promises") == ""
  for _ in 0..2 { sharpen(tab, "wool on 12 Feb") }
  expect text(tab, "#clerk p") == "He won’t buy until a whole band is above its dashed line."
  tab.click("Next market")
  expect text(tab, "#date, #purse") == "12 Feb 1750 | 1,010p"
}

test "a licence works at once, and is sold only once" {
  tab = open_rich_game()
  tab.double_click(licence)
  expect text(tab, "#purse, #shop p") == "710p | Paid from profits. You can spare 510p."
  expect not tab.is_visible(licence) and text(tab, "#licence .muted") == "Yours"
  expect tab.is_visible("Promise wool") and text(tab, "#promises p") == "Nothing to anyone."
}
