import test_tabs { BrowserTab, css, wait }
import ../helpers {
  buy_by_hand, fill_in, finish, known, licence, open_game, open_licensed_game, open_rich_game,
  open_save, promise_by_hand, sharpen, text,
}
import ../save { Save }
import ../starts { licensed }

with test_tabs

const faster = "A faster ball for 300p"
const longer = "A longer reach for 200p"

fn undo(tab: BrowserTab) { tab.click(css("#undo")) }

// Why Undo is dimmed, if it is.
fn dimmed(tab: BrowserTab) -> Text? {
  if tab.is_disabled(css("#undo")) { text(tab, "#undo small") } else { none }
}

const nothing = "Nothing to undo at this market"

test "U undoes a purchase, and does nothing when there's no slip" {
  tab = open_game()
  tab.press("u")
  expect dimmed(tab) == nothing and text(tab, "#purse") == "200p"
  expect tab.stored(:local, "game") is none
  buy_by_hand(tab, "onions", day: 1, quantity: 10)
  expect text(tab, "#purse, #undo") == "90p | Undo: buying 10 sacks of onions"
  expect dimmed(tab) is none
  tab.press("u")
  expect text(tab, "#purse, #store p") == "200p | Nothing but a cat." and dimmed(tab) == nothing
  tab.click("Buy onions")
  expect text(tab, "#amount") == "18 sacks of onions, of 20 for sale"
}

test "an undone faster ball costs nothing, and there's no Undo once the year is over" {
  set_time_limit(120s)
  tab = open_rich_game()
  tab.click(faster)
  expect text(tab, "#purse, #details") == "710p | 5 details left"
  tab.click("Undo: a faster ball")
  expect text(tab, "#purse, #details, #shop p")
    == "1,010p | 3 details left | Paid from profits. You can spare 810p."
  expect not tab.is_disabled(faster)
  finish(tab)
  tab.press("u")
  expect text(tab, "#reckoning li b") == "200p | +810p | +0p | +0p | 1,010p"
  expect tab.count(css("#undo")) == 0
}

test "a lot that comes back is the clerk's again, and its sale leaves no trace" {
  tab = open_game()
  sharpen(tab, "candles on 29 Jan")
  tab.click("Next market")
  tab.click("Sell now: 10 crates of candles, +150p")
  expect text(tab, "#purse, #takings .stock") == "350p | 10 crates of candles at 33p"
  tab.click("Undo: selling 10 crates of candles")
  expect text(tab, "#purse, #takings, #store .stock span") == "10p | 10 crates of candles"
  tab.click("Ledger")
  expect tab.is_visible("Nothing has been sold yet.")
  tab.click("Close")
  tab.click("Next market")
  tab.click("Ledger")
  expect text(tab, "#purse") == "1,010p"
  expect text(tab, "tbody td")
    == "10 crates of candles | 1 Jan at 17p | 29 Jan at 100p | 20p | Clerk | +810p"
}

test "a lot comes back to its old place in the store" {
  tab = open_save(Save {
    moves: [:buy(:onions, 2, 1), :buy(:wool, 2, 2), :buy(:candles, 2, 3), :next_market],
  })

  tab.click("Sell now: 2 bales of wool, +76p")
  tab.click("Undo: selling 2 bales of wool")
  expect text(tab, "#store .stock span")
    == "1 sack of onions | 2 bales of wool | 3 crates of candles"
}

test "after a reload, slips are undone one by one, the latest first" {
  tab = open_licensed_game()
  tab.click(longer)
  promise_by_hand(tab, "onions", day: 5, quantity: 5)
  tab.click("Take back: 5 sacks of onions for 12 Mar")
  expect text(tab, "#purse") == "510p"
  tab.reload()
  tab.click("Undo: taking back 5 sacks of onions")
  expect text(tab, "#purse, #promises .stock span") == "300p | 5 sacks of onions"
  tab.click("Undo: promising 5 sacks of onions")
  expect text(tab, "#purse, #promises p") == "510p | Nothing to anyone."
  expect tab.is_visible("Sharpen onions on 12 Mar")
  tab.click("Undo: a longer reach")
  expect text(tab, "#purse") == "710p"
  tab.click("Undo: the licence")
  tab.reload()
  expect text(tab, "#purse, #promises") == "1,010p" and tab.is_visible(licence)
  expect not tab.is_visible("Sharpen onions on 12 Mar") and dimmed(tab) == nothing
}

test "the clerk's orders stay as they are" {
  tab = open_licensed_game()
  tab.type("The clerk’s orders", "Hold out for a sure 25%")

  // A list of choices keeps every letter for itself, as it does N and S.
  tab.press_in("The clerk’s orders", "u")
  expect text(tab, "#purse") == "710p"
  undo(tab)
  expect text(tab, "#purse") == "1,010p" and tab.is_visible(licence)
  expect tab.value("The clerk’s orders") == "quarter"
}

test "nothing from an earlier market can be undone" {
  tab = open_rich_game()
  tab.click(longer)
  tab.click("Next market")
  tab.press("u")
  expect dimmed(tab) == nothing and text(tab, "#date, #purse") == "12 Feb 1750 | 810p"
  expect text(tab, "#shop small") == "3 → 5 details a fortnight | 3 → 4 markets ahead"
}

test "a faster ball can't be undone once one of its extra details is spent" {
  tab = open_licensed_game()
  tab.click(faster)
  for _ in 0..3 { sharpen(tab, "wool on 26 Feb") }
  undo(tab)
  expect text(tab, "#purse, #details") == "710p | 0 details left"
  expect known(tab, "wool on 26 Feb") == "225–256p, sure profit"

  tab.click(faster)
  sharpen(tab, "wool on 26 Feb")
  tab.press("u")
  expect dimmed(tab) == "You’ve already used the faster ball"
  expect text(tab, "#purse, #details, #licence .muted") == "410p | 1 detail left | Yours"
}

test "a longer reach can't be undone once it has been used to look ahead" {
  tab = open_rich_game()
  tab.click(longer)
  sharpen(tab, "onions on 26 Feb")
  expect text(tab, "#undo") == "Undo: a longer reach"
  sharpen(tab, "onions on 12 Mar")
  tab.press("u")
  expect dimmed(tab) == "You’ve already used the longer reach"
  expect text(tab, "#purse") == "810p" and known(tab, "onions on 12 Mar") == "33–64p, sure profit"
}

test "a double click undoes one slip, in both tabs" {
  first = open_licensed_game()
  first.click(longer)
  second = open_game()
  first.double_click("Undo: a longer reach")
  wait(1s)
  for tab in [first, second] {
    expect text(tab, "#purse, #licence .muted, #undo") == "710p | Yours | Undo: the licence"
    expect text(tab, "#shop small") == "3 → 5 details a fortnight | 2 → 3 markets ahead"
  }
}

test "a key that's held down undoes one slip" {
  set_time_limit(120s)
  key = each("u", "enter", "space")
  tab = open_licensed_game()
  tab.click(longer)
  tab.focus(css("#undo"))
  tab.key_down(key)
  for _ in 0..3 { tab.key_repeat(key) }
  tab.key_up(key)
  expect text(tab, "#purse") == "710p" and tab.is_focused(css("#undo"))
}

test "on a phone, Undo stays in one place beside Next market, and its words fit" {
  looked = licensed + [:improve(:reach), :ask(:candles, 5), :ask(:candles, 5)]
  tab = open_save(Save { moves: looked + [:promise(:candles, 5, 10), :take_back(0)] })
  tab.resize(each(320, 360), 700)
  (place, next) = (tab.bounding_box(css("#undo")), tab.bounding_box("Next market"))
  expect next.x + next.width + 8.0 <= place.x and place.y + place.height <= 700.0
  expect place.x + place.width <= tab.bounding_box(css("html")).width and place.height >= 44.0
  for slip in ["taking back", "promising"] {
    tab.tap("Undo: {slip} 10 crates of candles")

    // A button shrinks for a moment as it's pressed.
    wait(1s)
    expect tab.bounding_box(css("#undo")) == place
  }

  expect text(tab, "#purse") == "510p" and dimmed(tab) is not none
  reason = tab.bounding_box(css("#undo small"))
  expect reason.y + reason.height <= place.y + place.height
  expect not tab.overflows_horizontally(css("html"))
}

test "a detail that's loading goes on through an undo" {
  tab = open_licensed_game()
  tab.click("Sharpen wool on 26 Feb")
  wait(500ms)
  undo(tab)
  expect text(tab, "#purse, .queued") == "1,010p | ?"
  wait(400ms)
  expect known(tab, "wool on 26 Feb") == "129–256p, sure profit"
}

test "undoing a faster ball drops the waiting details that only it could give" {
  tab = open_rich_game()
  tab.click(faster)
  for _ in 0..5 { tab.click("Sharpen wool on 26 Feb") }
  tab.click("Undo: a faster ball")
  expect text(tab, "#purse, #details, .queued") == "1,010p | 0 details left | ???"
  wait(5s)
  expect known(tab, "wool on 26 Feb") == "225–256p, sure profit" and text(tab, ".queued") == ""
}

test "undoing a longer reach drops the questions beyond the shorter one, and the rest go on" {
  tab = open_rich_game()
  tab.click(longer)
  for day in ["12 Mar", "26 Feb"] { tab.click("Sharpen wool on {day}") }
  wait(500ms)
  tab.click("Undo: a longer reach")
  expect text(tab, "#speech, #details")
    == "Will wool fetch over 128p on 26 Feb? Loading… | 2 details left"
  if each(false, true) {
    tab.click("Next market")
    expect text(tab, "#date") == "12 Feb 1750"
  } else {
    wait(500ms)
    expect text(tab, ".queued") == "?"
    wait(500ms)
    tab.click(longer)
  }

  expect known(tab, "wool on 26 Feb") == "129–256p, sure profit"
  expect known(tab, "wool on 12 Mar") == "1–256p, could go either way"
}

test "a dialog closes when another tab undoes the reach to its chosen day" {
  set_time_limit(120s)
  first = open_licensed_game()
  first.click(longer)
  second = open_game()
  day = each(4, 5)
  fill_in(second, each("Buy onions", "Promise onions"), day: day)
  undo(first)
  wait(1s)
  expect second.is_visible("Cancel") == (day == 4)
}
