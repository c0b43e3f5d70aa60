import test_tabs { css }
import ./helpers { known, open_game, open_rich_game, sharpen, text }

with test_tabs

test "a click halves a band, and the clerk trades on it" {
  tab = open_game()
  expect known(tab, "candles on 29 Jan") == "1–128p, could go either way"
  sharpen(tab, "candles on 29 Jan")
  expect known(tab, "candles on 29 Jan") == "65–128p, sure profit"
  expect text(tab, ".day .sure") == "+46p"
  tab.click("Next market")
  expect text(tab, "#date, #purse") == "15 Jan 1750 | 10p"
  expect text(tab, ".terms b") == "28p | 33p | 64p"
  tab.click("Next market")
  expect text(tab, "#date, #purse") == "29 Jan 1750 | 1,010p"
}

test "a band that's all under today's price is called no profit" {
  tab = open_rich_game()
  sharpen(tab, "candles on 12 Feb")
  expect known(tab, "candles on 12 Feb") == "1–64p, no profit"
}

test "a reload keeps the game" {
  tab = open_game()
  tab.click("Next market")
  sharpen(tab, "onions on 29 Jan")
  tab.reload()
  expect text(tab, "#date") == "15 Jan 1750"
  expect known(tab, "onions on 29 Jan") == "1–32p, could go either way"
}

test "the keys play the game, but not from inside a dialog" {
  tab = open_game()
  tab.press("s")
  expect text(tab, "#details") == "0 details left"
  tab.press("n")
  tab.press("?")
  expect tab.is_visible("How to profit from prophecy")
  tab.press("n")
  tab.press("escape")
  expect text(tab, "#date") == "15 Jan 1750"
  tab.press("l")
  expect tab.is_visible("Nothing has been sold yet.")
}

test "how to play explains promises" {
  tab = open_game()
  tab.click("How to play")
  for words in ["licence, for 300p", "sure promise", "deposit", "take a promise back"] {
    expect tab.has_text(css("dialog"), words)
  }
}

test "how to play explains Undo, and lists its key" {
  tab = open_game()
  tab.click("How to play")
  expect tab.has_text(css("dialog ol"), "Undo or the key U reverses")
  expect tab.has_text(css("dialog dl"), "Undo a slip")
}

test "the page fits a phone, with the main button in reach" {
  tab = open_game()
  tab.resize(360, 700)
  expect not tab.overflows_horizontally(css("html"))
  expect tab.bounding_box("Next market").y < 660.0
  tab.click("Buy wool")
  expect not tab.overflows_horizontally(css("dialog"))
}

test "a double click doesn't skip a market" {
  tab = open_game()
  tab.double_click("Next market")
  expect text(tab, "#date") == "15 Jan 1750"
}

test "a key that's held down doesn't skip a market" {
  key = each("n", "enter")
  tab = open_game()
  tab.focus("Next market")
  tab.key_down(key)
  for _ in 0..3 { tab.key_repeat(key) }
  tab.key_up(key)
  expect text(tab, "#date") == "15 Jan 1750"
}

test "clicking at random breaks nothing" {
  set_time_limit(120s)
  open_game().run_random_steps(60)
}

test "muting is remembered" {
  tab = open_game()
  tab.click("Mute")
  tab.reload()
  expect tab.is_visible("Unmute")
}
