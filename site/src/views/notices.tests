import test_tabs { BrowserTab, css, open_tab, role, wait }
import ../helpers {
  buy_by_hand, finish, hear_save, known, licence, open_game, open_rich_game, open_stored, sharpen,
  text,
}
import ../save { Save }
import ../starts { idle_until }

with test_tabs

const bad_game = `{"year":1751,"moves":["next_market",{"juggle":3}]}`
const bad_records = `{"best":[[1750,9000],[1751,12`
const about_game = "Your saved game couldn't be read, so this is a new one."
const about_records = "Your records couldn't be read, so they start again."
const not_saved = "Your game isn't being saved, so a reload will lose what's new."

// These are what a screen reader is told.
fn notices(tab: BrowserTab) -> Text { tab.texts(role(:alert)).join(" | ") }

test "a game that can't be read is owned up to until a move is made, and its text is kept" {
  // One has a move that doesn't exist, and the other a year that's out of range.
  damaged = each(bad_game, `{"year":0,"moves":["next_market"]}`)
  tab = open_game()
  expect notices(tab) == ""
  if each(false, true) { tab.click("Next market") }
  tab.store(:local, "game", damaged)
  tab.reload()
  wait(20s)
  expect text(tab, "#date, #purse") == "1 Jan 1750 | 200p"
  expect notices(tab) == about_game
  tab.click("Next market")
  expect (text(tab, "#date"), notices(tab)) == ("15 Jan 1750", "")
  tab.reload()
  expect (text(tab, "#date"), notices(tab)) == ("15 Jan 1750", "")
  expect tab.stored(:local, "game.unread") == damaged
}

test "records that can't be read have their own notice, and dismissing it changes nothing" {
  save = `{"year":1750,"moves":["next_market"]}`
  tab = open_stored(save, records: bad_records)
  expect (text(tab, "#date"), notices(tab)) == ("15 Jan 1750", about_records)
  tab.click("Dismiss")
  expect (text(tab, "#date, #hindsight, #purse"), notices(tab)) == ("15 Jan 1750 | 200p", "")
  expect tab.stored(:local, "game") == save
  tab.click("Next market")
  tab.reload()
  expect notices(tab) == ""
  expect tab.stored(:local, "fortunes.unread") == bad_records
}

test "each notice is dismissed by itself" {
  tab = open_stored(bad_game, records: bad_records)
  expect notices(tab) == "{about_game} | {about_records}"
  tab.click(css(".notice:first-of-type button"))
  expect notices(tab) == about_records
  tab.press_in("Dismiss", "enter")
  expect notices(tab) == ""
  tab.press("n")
  expect text(tab, "#date") == "15 Jan 1750"
}

test "any move or a new year ends both notices, even if it can't be saved" {
  tab = open_stored(bad_game, records: bad_records)
  tab.set_storage_full(each(false, true))
  tab.click("New year")
  tab.click("Cancel")
  expect tab.count(css(".notice")) == 2
  for label in each(
    ["Sharpen wool on 15 Jan"][..],
    ["Buy wool", "Buy"][..],
    ["New year", "Start"][..],
  ) {
    tab.click(label)
  }

  wait(1s)
  expect tab.count(css(".notice")) == 0
}

test "nothing is said to be lost while the page still has it" {
  tab = open_stored(`{"year":1751,"moves":["next_market"]}`, records: `{"best":[[1750,9000]]}`)
  tab.store(:local, "game", bad_game)
  tab.store(:local, "fortunes", bad_records)
  expect (text(tab, "#date"), notices(tab)) == ("15 Jan 1751", "")
  tab.click("Next market")
  tab.reload()
  expect (text(tab, "#date"), notices(tab)) == ("29 Jan 1751", "")
  expect tab.stored(:local, "fortunes")
    == `{"best":[[1750,9000]],"best_with_hindsight":[],"seen":[1751]}`
}

test "the notices fit a phone, and cover nothing" {
  tab = open_stored(bad_game, records: bad_records)
  tab.resize(360, 700)
  expect not tab.overflows_horizontally(css("html, .notice"))
  for notice in tab.bounding_boxes(css(".notice")) {
    expect notice.y + notice.height < tab.bounding_box(css("main")).y
  }

  expect tab.bounding_box("Next market").y < 660.0
}

fn is_warning_in_view(tab: BrowserTab, window_height: Int) -> Bool {
  box = tab.bounding_box(role(:alert))
  notices(tab) == not_saved and box.y >= 0.0 and box.y + box.height <= F64(window_height)
}

test "on a phone, the warning about saving stays in view and out of the way until a reload" {
  set_time_limit(120s)
  tab = open_game()
  tab.resize(360, 640)
  sharpen(tab, "candles on 29 Jan")
  tab.set_storage_full(true)
  tab.tap("Next market")
  expect text(tab, "#date, #purse") == "15 Jan 1750 | 10p"
  expect is_warning_in_view(tab, 640) and not tab.is_visible("Dismiss")
  tab.focus("Sharpen wool on 12 Feb")
  expect tab.bounding_box(css(".masthead")).y < -100.0 and is_warning_in_view(tab, 640)
  tab.tap("Next market")
  tab.tap(licence)
  tab.tap("Undo: the licence")
  finish(tab)
  expect text(tab, "#reckoning .total b") == "1,010p" and is_warning_in_view(tab, 640)

  tab.reload()
  expect text(tab, "#date, #hindsight, #purse, #details") == "1 Jan 1750 | 200p | 2 details left"
  expect known(tab, "candles on 29 Jan") == "65–128p, sure profit" and notices(tab) == ""
  tab.tap("Next market")
  expect notices(tab) == not_saved
}

test "the warning about saving goes once a save works, and comes back if one fails again" {
  tab = open_game()

  // The clerk trades on a detail whether or not it was saved.
  tab.set_storage_full(each(false, true))
  sharpen(tab, "candles on 29 Jan")
  tab.set_storage_full(true)
  tab.click("Next market")
  tab.set_storage_full(false)
  expect (text(tab, "#date, #purse"), notices(tab)) == ("15 Jan 1750 | 10p", not_saved)
  tab.click("Next market")
  expect notices(tab) == ""
  if each(false, true) { tab.reload() }
  expect text(tab, "#date, #purse") == "29 Jan 1750 | 1,010p"
  tab.set_storage_full(true)
  tab.click("Next market")
  expect (text(tab, "#date"), notices(tab)) == ("12 Feb 1750", not_saved)
}

type Step = fill | free | ask | buy | undo | give_orders | next_market | mute | new_year

fn take_step(tab: BrowserTab, step: Step) {
  match step {
    :fill | :free => {}
    :ask => {
      tab.click("Let her choose")
      wait(3s)
    }
    :buy => buy_by_hand(tab, "onions")
    :undo => tab.click(css("#undo"))
    :give_orders => tab.type("The clerk’s orders", "Do nothing")
    :next_market => tab.click("Next market")
    :mute => tab.click(css("nav .icon"))
    :new_year => for label in ["New year", "Start"] { tab.click(label) }
  }
}

// Each kind of step is the first to meet full storage, and the first once it has been freed.
const steps: List<List<Step>> = [
  [:fill, :mute, :buy, :free, :mute, :give_orders, :fill, :ask, :free, :undo],
  [:fill, :give_orders, :next_market, :free, :ask, :buy, :fill, :undo, :free, :next_market],
  [:fill, :new_year, :free, :buy, :fill, :next_market, :new_year, :free, :new_year],
]

fn stored(tab: BrowserTab) -> (Text?, Text?) {
  (tab.stored(:local, "game"), tab.stored(:local, "fortunes"))
}

test "the page warns exactly while its storage is behind that of a browser with room" {
  set_time_limit(240s)
  (tab, twin) = (open_game(), open_tab("/", browser: "roomy"))
  twin.set_frame_rate(4)

  // An old save's year isn't in the records yet, so the first save has to change them too.
  for either in [tab, twin] { hear_save(either, Save { moves: idle_until("21 May") }) }

  for step in steps[each(0..steps.size)] {
    if step is :fill | :free { tab.set_storage_full(step == :fill) }
    for either in [tab, twin] { take_step(either, step) }
    expect text(tab, "main") == text(twin, "main")
    expect notices(tab) == if stored(tab) == stored(twin) { "" } else { not_saved }
  }
}

test "a tab that can't save says so, while another tab saves its own game" {
  (stuck, other) = (open_game(), open_game())
  stuck.set_storage_full(true)
  stuck.click("Next market")
  stuck.set_storage_full(false)
  sharpen(other, "candles on 29 Jan")
  stuck.click("Next market")
  expect (text(stuck, "#date"), notices(stuck)) == ("29 Jan 1750", not_saved)
  expect (text(other, "#date"), notices(other)) == ("1 Jan 1750", "")
  stuck.reload()
  expect (text(stuck, "#date, #details"), notices(stuck)) == ("1 Jan 1750 | 2 details left", "")
}

test "the warning stays while only the records can't be saved" {
  tab = open_game()
  tab.set_storage_full(true)
  tab.click("Next market")
  tab.set_storage_full(false)

  // The page won't save its records over those that another tab has saved since.
  tab.store(:local, "fortunes", `{"best":[[1066,900]]}`)
  tab.click("Next market")
  expect notices(tab) == not_saved
  tab.reload()
  expect (text(tab, "#date"), notices(tab)) == ("29 Jan 1750", "")
}

test "in any window, however it's scrolled, the warning is in view and clear of the main buttons" {
  set_time_limit(240s)
  tab = open_rich_game()
  tab.set_storage_full(true)
  tab.click(licence)
  for (across, down) in [(360, 640), (640, 300), (1087, 500), (1088, 300), (1920, 600)] {
    tab.resize(across, down)
    for distance in [-3000.0, 60.0, 60.0, 60.0, 3000.0] {
      tab.scroll_by(role(:alert), 0.0, distance)
      warning = tab.bounding_box(role(:alert))
      expect not tab.bounding_boxes(css(".next, #undo")).any(box => box.overlaps(warning))
      expect is_warning_in_view(tab, down)
    }

    expect tab.bounding_box(css(".masthead")).y < -100.0
  }
}
