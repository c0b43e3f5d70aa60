# Reviews

## 8 January 2027, at aadd838 (after Undo)

**No bug was found.** All of this was tried on the built page, in Chromium.

- **Six whole years at random** (1, 1066, 1750, 1751, 2027 and 9999), beside a separate model of the rules. That was about 1,800 steps, with 226 undos and some reloads. After each step the purse, bands, details, stock, promises, takings, clerk's plan and Undo's words agreed with the model, and so did each reckoning.
- **Doing things twice:** double clicks and double taps on the dialogs' buttons, on Undo and on the year's last Next market, and Enter held down on the shop, "Sell now" and the year's end.
- **Undo** while details load, once the focused button has gone, and while another tab has a dialog open. Also two tabs pressing at the same moment, 20 times, after which they always showed the same game.
- **Saves** that are cut short, empty or odd, storage that's full, and odd text for a year.
- **The charts and the ledger,** from 320 to 1,920 pixels wide, and with the best ball. The solid line touched none of about 1,500 band figures.

No real phone, screen reader or other browser was tried.

### For the owner to decide

None of these breaks a rule in README.md. Each is in 1750, and "the rich start" is one detail on candles for 29 Jan, and then two markets.

1. **Should a used improvement block the slips before it?** From the rich start, buy the licence and a longer reach, spend a detail on onions for 12 Mar, and press U. Undo says "You've already used the longer reach", and the purse stays at 510p. The licence can't be undone either, though it was never used. A stray tap on the faster ball is likewise final once "Let her choose" has spent its details. README.md gives this exception, but the ticket doesn't.
2. **Should the lines keep clear of the other figures too?** The ticket's "−64" is mended, but the same look remains in two common places, both seen at 1,280 by 800. Spend two details on onions for 15 Jan, and the dashed line runs through the floor's 17, which can read as −17. From the rich start, buy the licence, and the solid line runs through wool's price for today, 60p. It ran through today's price on 45 of 270 charts.
3. **Should U work just after the clerk is given orders?** From the rich start, buy the licence, change his orders and press U. Nothing happens, since his orders still have the focus, though the button says "Undo: the licence" and works. That's the ticket's case 5, done with the key.
4. **Should the warning about full storage move, on a phone?** At 360 by 640, with storage full, make a move. "Your changes couldn't be saved on this device" covers Next market and Undo until it's dismissed, and then doesn't come back. The year can be played to its end, and its fortune is called "Your record". A reload loses both, and gives another first try, as README.md warns.

## 8 January 2027, at 9e1a9be (a second look)

**No bug was found.** This review went where the first didn't, on the site that `stet release` writes, in Chromium.

- **Leaving and coming back:** the Back button, with and without the browser's page cache, after another tab had moved on or begun a year. Also leaving while details load, a frozen tab, a restart of the browser followed by Undo, and new orders in a tab that's behind.
- **Storage** that's blocked, cleared during a game, or full and then freed. A damaged save was kept through a second damaged one, and led to its game again once it was mended by hand.
- **The dialogs:** the slider past what the purse allows, details arriving during a drag or while the clerk's orders are open, and a tap outside a dialog, over Next market.
- **Doing things twice:** double clicks and taps on "On to 1751", "Play 1750 again", New year, Buy…, Promise… and the shop, at eight sizes. Also Enter or Space held on the bands and on the buttons that open dialogs, and Enter held on "Take back".
- **The ledger,** sorted both ways by each column that sorts. In a year traded one unit at a time, its 704 rows on 29 pages added up to the reckoning's profits.
- **Long games.** With 5,200 saved moves and the processor slowed six times, each press took under half a second. Memory stayed near 7 MB over two idle minutes.
- **Short windows and phones on their side,** with ordinary and large text. No button was covered or out of reach.
- **All 9,999 years.** No two runs of prices are the same, and each good is in the top half of its range at least three times a year, so one question does spot each of the seer's three shortages. About one run in five gets there more often.

No real phone, screen reader or other browser was tried. High contrast was Chromium's imitation of it.

### For the owner to decide

None of these breaks a rule in README.md. The first review's four points are still open.

1. **Should the dashed line show in a light high-contrast theme?** With forced colors on a white ground, the charts lose their dark background, and the cream dashed line all but vanishes. How to play and the clerk both tell the player to go by that line. The solid line and the figures can still be read.
2. **Should New year say that giving up a game forfeits its record?** Play 1750 to 17 Dec, press New year and then Enter. The game is gone, the page offers no way back, and 1750 can never have a record in this browser. README.md gives that rule, but the dialog says only "Starting one gives up your game of 1750". It mentions the record when 1750 is next chosen, which is too late.
3. **Should a first try that couldn't be saved stay a first try?** Spend a detail on 1 Jan, let storage fill up, go on to 21 May, and reload. The game is back at 1 Jan, without "with hindsight", though the player has seen ten markets' prices.
4. **Should the page fit a phone with large text?** At 390 pixels wide, with the browser's text at 24 pixels in place of 16, the page is 451 wide and scrolls sideways. With the longest reach, the dates under the bands also run into each other.
