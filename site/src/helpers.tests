// Steps that the page tests share.
import json
import test_tabs { BrowserTab, css, open_tab, wait }
import ./save { Save }

pub fn open_game() -> BrowserTab {
  tab = open_tab("/")
  tab.set_frame_rate(4)
  tab
}

pub fn open_save(save: Save) -> BrowserTab { open_stored(json.encode(save)) }

// Opens the page with this very text in storage, as an old version or a mishap may have left it.
pub fn open_stored(game: Str, records: Str? = none) -> BrowserTab {
  tab = open_game()
  if records is some(stored) { tab.store(:local, "fortunes", stored) }
  tab.store(:local, "game", game)
  tab.reload()
  tab
}

// Another tab saves, and this one hears of it.
pub fn hear_save(tab: BrowserTab, save: Save) { tab.store(:local, "game", json.encode(save)) }

// Another tab saves, and this one doesn't hear of it, as happens while a tab is frozen.
pub fn miss_save(tab: BrowserTab, save: Save) {
  tab.store(:local, "game", json.encode(save), is_heard: false)
}

pub fn text(tab: BrowserTab, selector: Str) -> Text { tab.texts(css(selector)).join(" | ") }

// `band` is a good and a date, as in "wool on 15 Jan".
pub fn sharpen(tab: BrowserTab, band: Str) {
  tab.click("Sharpen {band}")
  wait(2s)
}

pub fn known(tab: BrowserTab, band: Str) -> Text? {
  tab.attribute("Sharpen {band}", "aria-description")
}

// Plays the moves of `starts.rich`, which leave 1,010p on 29 January.
pub fn open_rich_game() -> BrowserTab {
  tab = open_game()
  sharpen(tab, "candles on 29 Jan")
  tab.click("Next market")
  tab.click("Next market")
  tab
}

pub const licence = "A contractor’s licence for 300p"

// Goes on from there to buy a licence, which leaves 710p.
pub fn open_licensed_game() -> BrowserTab {
  tab = open_rich_game()
  tab.click(licence)
  tab
}

// Opens the stall or the customer's dialog. Whatever isn't given stays as the dialog opens.
pub fn fill_in(tab: BrowserTab, button: Str, day: Int? = none, quantity: Int? = none) {
  tab.click(button)
  if day is some(due) { tab.click(css("#due-{due}")) }
  if quantity is some(units) { tab.type("How many", "{units}") }
}

pub fn buy_by_hand(tab: BrowserTab, good: Str, day: Int? = none, quantity: Int? = none) {
  fill_in(tab, "Buy {good}", day: day, quantity: quantity)
  tab.click("Buy")
}

pub fn promise_by_hand(tab: BrowserTab, good: Str, day: Int? = none, quantity: Int? = none) {
  fill_in(tab, "Promise {good}", day: day, quantity: quantity)
  tab.click("Promise")
}

pub fn finish(tab: BrowserTab) {
  while tab.is_visible("Next market") { tab.click("Next market") }
}
