import test_tabs { css, wait }
import ../goods { Good }
import ../helpers { fill_in, known, open_game, open_licensed_game, promise_by_hand, sharpen, text }

with test_tabs

test "a deposit comes back as details arrive, and not while they load" {
  tab = open_licensed_game()
  fill_in(tab, "Promise wool", day: 3)
  expect text(tab, "dialog h2, #amount")
    == "The navy pays 88p a bale | 4 bales of wool, of 6 wanted"
  tab.type("How many", "5")
  expect tab.value("How many") == "4" and text(tab, "#bill dd") == "672p | −672p | +348p"
  tab.click("Promise")
  listed = "#purse, #promises small"
  expect text(tab, "#promises .stock span") == "4 bales of wool"
  expect text(tab, listed) == "38p | 12 Feb: −672p to +348p | Deposit 672p"

  tab.click("Sharpen wool on 12 Feb")
  wait(500ms)
  expect text(tab, listed) == "38p | 12 Feb: −672p to +348p | Deposit 672p"
  wait(500ms)
  expect text(tab, listed) == "550p | 12 Feb: −160p to +348p | Deposit 160p"
  sharpen(tab, "wool on 12 Feb")
  expect text(tab, listed) == "710p | 12 Feb: +96p to +348p | Deposit 0p"
  tab.reload()
  expect text(tab, listed) == "710p | 12 Feb: +96p to +348p | Deposit 0p"
  tab.click("Next market")
  expect text(tab, "#purse, #promises p") == "866p | Nothing to anyone."
}

test "a promise is binding once its market has closed, and can lose" {
  tab = open_licensed_game()
  promise_by_hand(tab, "wool", day: 4, quantity: 4)
  sharpen(tab, "wool on 26 Feb")
  expect text(tab, "#promises small") == "26 Feb: −672p to −164p | Deposit 672p"
  expect tab.is_visible("Take back: 4 bales of wool for 26 Feb")
  fill_in(tab, "Promise wool", day: 3)
  expect text(tab, ".outcome") == "−168p to +87p each | −168p to −41p each"
  expect tab.is_visible("Your purse can’t pay the deposit for a bale.")
    and tab.is_disabled("Promise")
  tab.click("Cancel")

  tab.click("Next market")
  expect text(tab, "#promises .stock span, #promises button") == "4 bales of wool"
  tab.click("Next market")
  expect text(tab, "#purse, #shop p") == "62p | Paid from profits. You can spare 0p."
}

test "a band that ends at the customer's price takes no deposit, and can make nothing" {
  tab = open_licensed_game()
  tab.click("A faster ball for 300p")
  for _ in 0..4 { tab.click("Next market") }
  for _ in 0..5 { sharpen(tab, "onions on 9 Apr") }
  expect text(tab, "#date, #clerk li") == "26 Mar 1750"
  expect known(tab, "onions on 9 Apr") == "21–22p, could go either way"
    and text(tab, ".pledge") == ""
  tab.click("Promise onions")
  expect tab.is_checked(css("#due-7")) and text(tab, "#bill dd") == "0p | +0p | +20p"
  expect text(tab, "#amount") == "20 sacks of onions, of 20 wanted"
  tab.click("Promise")
  fill_in(tab, "Promise onions", day: 7)
  expect tab.is_visible("The innkeeper wants no more for that day.") and tab.is_disabled("Promise")
  tab.click("Cancel")
  tab.click("Next market")
  expect text(tab, "#date, #purse") == "9 Apr 1750 | 410p"
}

test "a promise that's taken back returns its deposit, and leaves no trace" {
  tab = open_licensed_game()
  promise_by_hand(tab, "onions", day: 3, quantity: 5)
  expect text(tab, "#promises small") == "12 Feb: −210p to +105p | Deposit 210p"
  expect text(tab, "#purse, #shop p") == "500p | Paid from profits. You can spare 500p."
  fill_in(tab, "Promise onions", day: 3)
  expect text(tab, "#amount") == "11 sacks of onions, of 15 wanted"
  tab.click("Cancel")
  tab.click("Take back: 5 sacks of onions for 12 Feb")
  expect text(tab, "#purse") == "710p"
  tab.click("Next market")
  tab.click("Ledger")
  expect text(tab, "tbody td")
    == "10 crates of candles | 1 Jan at 17p | 29 Jan at 100p | 20p | Clerk | +810p"
}

test "open promises are listed soonest first, and the one that's pressed is taken back" {
  tab = open_licensed_game()
  promise_by_hand(tab, "wool", day: 4, quantity: 1)
  expect text(tab, "#purse") == "542p"
  promise_by_hand(tab, "onions", day: 3, quantity: 2)
  listed = "#purse, #promises .stock span"
  expect text(tab, listed) == "458p | 2 sacks of onions | 1 bale of wool"
  tab.click("Take back: 1 bale of wool for 26 Feb")
  expect text(tab, listed) == "626p | 2 sacks of onions"
  tab.click("Undo: taking back 1 bale of wool")
  expect text(tab, listed) == "458p | 2 sacks of onions | 1 bale of wool"
}

test "promises for the same day are listed in the order made, even after an undo" {
  tab = open_licensed_game()
  for (good, day) in [("wool", 4), ("candles", 3), ("onions", 4), ("onions", 3)] {
    promise_by_hand(tab, good, day: day, quantity: 1)
  }

  order = "1 crate of candles | 1 sack of onions | 1 bale of wool | 1 sack of onions"
  expect text(tab, "#promises .stock span") == order
  tab.click("Take back: 1 bale of wool for 26 Feb")
  tab.press("u")
  expect text(tab, "#promises .stock span") == order
}

test "a double click takes back one promise" {
  tab = open_licensed_game()
  promise_by_hand(tab, "onions", day: 3, quantity: 5)
  promise_by_hand(tab, "candles", day: 4, quantity: 2)
  tab.double_click("Take back: 5 sacks of onions for 12 Feb")
  expect text(tab, "#purse, #promises .stock span") == "542p | 2 crates of candles"
}

test "two tabs share their promises, and the dialog closes when one leaves the market" {
  (first, second) = (open_licensed_game(), open_game())
  fill_in(first, "Promise wool", day: 4)
  promise_by_hand(second, "wool", day: 4, quantity: 3)
  wait(1s)
  expect text(first, "#amount") == "1 bale of wool, of 3 wanted"
  second.click("Next market")
  wait(1s)
  expect not first.is_visible("Cancel")
}

test "a promise can be made and taken back by keyboard" {
  tab = open_licensed_game()
  tab.focus("Buy onions")
  for key in ["tab", "enter", "down", "tab", "left"] { tab.press(key) }
  tab.press_in("Promise", "enter")
  expect tab.is_focused("Promise onions")
  tab.press_in("Take back: 15 sacks of onions for 26 Feb", "enter")
  expect text(tab, "#purse") == "710p" and tab.is_focused(css("#promises"))
}

test "promising fits a phone" {
  tab = open_licensed_game()
  tab.resize(360, 700)
  promise_by_hand(tab, "onions", day: 3, quantity: 5)
  expect not tab.overflows_horizontally(css("html"))
  for good in Good.all {
    (buy, promise) = (tab.bounding_box("Buy {good.name}"), tab.bounding_box("Promise {good.name}"))
    expect buy.y == promise.y and promise.x + promise.width < 352.0
    expect tab.bounding_box(css(".lane.{good.name} > header")).height < 90.0
  }

  tab.click("Promise candles")
  expect not tab.overflows_horizontally(css("dialog"))
}

test "the keyboard reaches a list of promises that has no buttons" {
  tab = open_licensed_game()
  promise_by_hand(tab, "wool", day: 4, quantity: 4)
  tab.click("Next market")
  tab.press_in("The clerk’s orders", "tab")
  expect tab.is_focused(css("#promises"))
}
