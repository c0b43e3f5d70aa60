// Steps that the page tests share.
import test_tabs { BrowserTab, css, open_tab, wait }

pub fn open_game() -> BrowserTab {
  tab = open_tab("/")
  tab.set_frame_rate(4)
  tab
}

pub fn open_save(save: Str) -> BrowserTab {
  tab = open_game()
  tab.store(:local, "game", save)
  tab.reload()
  tab
}

pub fn open_stored(save: Str, fortunes: Str) -> BrowserTab {
  tab = open_game()
  tab.store(:local, "fortunes", fortunes)
  tab.store(:local, "game", save)
  tab.reload()
  tab
}

pub fn text(tab: BrowserTab, selector: Str) -> Text { tab.texts(css(selector)).join(" | ") }

// `band` is a good and a date, as in "wool on 15 Jan".
pub fn sharpen(tab: BrowserTab, band: Str) {
  tab.click("Sharpen {band}")
  wait(2s)
}

pub fn known(tab: BrowserTab, band: Str) -> Text? {
  tab.attribute("Sharpen {band}", "aria-description")
}

// Plays the moves of `starts.rich`, which leave 1,010p on 29 January.
pub fn open_rich_game() -> BrowserTab {
  tab = open_game()
  sharpen(tab, "candles on 29 Jan")
  tab.click("Next market")
  tab.click("Next market")
  tab
}

pub const licence = "A contractor’s licence for 300p"

// Goes on from there to buy a licence, which leaves 710p.
pub fn open_licensed_game() -> BrowserTab {
  tab = open_rich_game()
  tab.click(licence)
  tab
}

// Opens a customer's dialog, and chooses a day.
pub fn offer(tab: BrowserTab, good: Str, day: Int) {
  tab.click("Promise {good}")
  tab.click(css("#due-{day}"))
}

pub fn promise_by_hand(tab: BrowserTab, good: Str, day: Int, quantity: Int) {
  offer(tab, good, day)
  tab.type("How many", "{quantity}")
  tab.click("Promise")
}

pub fn finish(tab: BrowserTab) {
  while tab.is_visible("Next market") { tab.click("Next market") }
}
