# Reviews

## 8 January 2027, at aadd838 (after Undo)

**No bug was found.** All of this was tried on the built page, in Chromium.

- **Six whole years at random** (1, 1066, 1750, 1751, 2027 and 9999), beside a separate model of the rules. That was about 1,800 steps, with 226 undos and some reloads. After each step the purse, bands, details, stock, promises, takings, clerk's plan and Undo's words agreed with the model, and so did each reckoning.
- **Doing things twice:** double clicks and double taps on the dialogs' buttons, on Undo and on the year's last Next market, and Enter held down on the shop, "Sell now" and the year's end.
- **Undo** while details load, once the focused button has gone, and while another tab has a dialog open. Also two tabs pressing at the same moment, 20 times, after which they always showed the same game.
- **Saves** that are cut short, empty or odd, storage that's full, and odd text for a year.
- **The charts and the ledger,** from 320 to 1,920 pixels wide, and with the best ball. The solid line touched none of about 1,500 band figures.

No real phone, screen reader or other browser was tried.

### For the owner to decide

None of these breaks a rule in README.md. Each is in 1750, and "the rich start" is one detail on candles for 29 Jan, and then two markets.

1. **Should a used improvement block the slips before it?** From the rich start, buy the licence and a longer reach, spend a detail on onions for 12 Mar, and press U. Undo says "You've already used the longer reach", and the purse stays at 510p. The licence can't be undone either, though it was never used. A stray tap on the faster ball is likewise final once "Let her choose" has spent its details. README.md gives this exception, but the ticket doesn't.
2. **Should the lines keep clear of the other figures too?** The ticket's "−64" is mended, but the same look remains in two common places, both seen at 1,280 by 800. Spend two details on onions for 15 Jan, and the dashed line runs through the floor's 17, which can read as −17. From the rich start, buy the licence, and the solid line runs through wool's price for today, 60p. It ran through today's price on 45 of 270 charts.
3. **Should U work just after the clerk is given orders?** From the rich start, buy the licence, change his orders and press U. Nothing happens, since his orders still have the focus, though the button says "Undo: the licence" and works. That's the ticket's case 5, done with the key.
4. **Should the warning about full storage move, on a phone?** At 360 by 640, with storage full, make a move. "Your changes couldn't be saved on this device" covers Next market and Undo until it's dismissed, and then doesn't come back. The year can be played to its end, and its fortune is called "Your record". A reload loses both, and gives another first try, as README.md warns.
