# Prophecy Still Loading

A trading game about how much certainty is worth buying. A fairground seer can see the year's prices for onions, candles and wool, but her crystal ball downloads them one yes or no at a time. You have 200p and 27 markets, a fortnight apart.

- **Pick a band** to spend a detail and halve it. Details that you don't use are lost.
- **Get a whole band above the dashed line,** which is today's price plus storage. Your clerk buys on that guarantee as you leave for the next market, and sells on the day.
- **Buy by hand** to take risks that he won't. Storage is paid in advance, and selling early refunds what's left of it.
- **Spend profits on speed or reach.** A market has only so much for sale, so seeing a high price sooner lets you stock up more often. No more reach is sold once the ball sees 31 December.
- **Buy a licence to promise goods now,** and buy them on the day. Then a low band earns something too.
- **Undo a slip** with the button or the key U, until you leave the market.

The game is saved in your browser. A year's number decides its prices, so a friend can play the same one. Tabs share one game. If a tab has fallen behind another, a press there only brings it up to date.

It's written in Stet, whose pages are experimental, and has been tried only in Chromium.

    stet run --watch    # serves it at http://127.0.0.1:8080
    stet prove          # proves the claims
    stet test --scripts # needs Node 22.15 or later, and Chromium
    stet release        # writes the site to site/dist

## Promises

**A contractor's licence** costs 300p and lasts the year. It's paid from profits like an improvement, works at once, isn't sold once the year is over, and counts under "Spent on certainty". Without it there are no promises, and a game has the trades and the fortune that it always had.

**A promise** is for some units of one good, on a later market day within reach. On that day, each unit makes the customer's price less the true price, which may be a loss. There's no storage, and the stall and the stock are untouched.

| Customer | Pays | Wants for any one day, from you and the clerk together |
|-|-|-|
| The innkeeper | 22p a sack of onions | up to 20 |
| The bishop | 44p a crate of candles | up to 10 |
| The navy | 88p a bale of wool | up to 6 |

- **The deposit** for each unit is the amount by which the band's top exceeds the customer's price, if it does. A promise is refused if the purse can't pay that. When a detail arrives that lowers the top, the surplus returns at once. The rest returns on the day, with the profit or less the loss. A deposit can't be spent, but like stock it isn't a loss when working out what can be spared.
- **A promise can be taken back** at the market where it was made, even after a detail has been spent on its band. That returns its deposit, and leaves nothing in the ledger. After that it's binding.
- **Open promises are listed** soonest first, with ties in the order made.
- **The clerk** buys as before. As the market closes, he also promises all that's still wanted, for every good and day in reach whose band's top is below the customer's price. His 10% and 25% are measured against that top, and "Do nothing" stops both.
- **A sure promise** is a band that's wholly below the customer's price, whether or not more is wanted. With a licence, a band is called "no profit" only if neither buying nor promising could make one.
- **A kept promise** counts in the reckoning under whoever made it.

## Undo

A *slip* is buying by hand, "Sell now", making a promise or taking one back, or buying a faster ball, a longer reach or the licence. Undo reverses the latest slip at this market that hasn't been undone. Nothing from an earlier market can be undone, and there's no redo.

- **It's as if the slip had never been made.** Undo costs nothing, and leaves no trace in the takings, the ledger or the reckoning. A lot that comes back is its first buyer's again, in its old place. A promise that comes back has the deposit that its band now calls for.
- **It reverses nothing else.** The clerk's orders stay as they are, and a detail stays spent.
- **An improvement that has been used can't be undone,** and nor can the slips before it. A faster ball is used once more details have been spent at this market than the slower one gave. A longer reach is used once a detail has been spent on a day that only it could see.
- **A detail that's still loading hasn't been spent,** so it doesn't stop an undo. It goes on loading if the ball can still give it, and is dropped if not.
- **The button** says what it will undo, or is dimmed and says why. It isn't shown once the year is over. A double click or a held key counts once. Like the other keys, U does nothing in a dialog, or while the clerk's orders have the focus.

## Saves and records

**Saves have no version.** A year's prices and the meaning of a saved move never change, so a save always leads to the same game. Promises added three kinds of move, so a page from before them can't read a save that has a licence. Undo adds none, since it takes the slip out of the save.

**The page says when it can't read a save.** There's one notice for a fresh game that stands in for a saved one, and another for records that start again. Each stays until it's dismissed, a move is made or a year is started. The unread text stays where it is until something new is saved over it, and is then kept under `game.unread` or `fortunes.unread`. Until then, a reload meets the same text, and says so again.

**The page says when it can't save,** from a failed save until the game and the records are both stored again. The warning can't be dismissed, stays at the top of the window, and never covers Next market or Undo. Play goes on, and each move or new year tries again.

- **After a reload, the page can't know what was seen but never stored.** So the last stored game comes back as it was, and a first try stays one. The exception is a save from before there was hindsight: if the records were stored though it wasn't, they know that its year was seen.
- If another tab saves in the meantime, the tab that failed doesn't overwrite that. It goes on warning until it's reloaded.
- If only Mute can't be saved, nothing is said, and the choice lasts until a reload.

**Only a first try sets a year's record.**

- A game has *hindsight* if an earlier game of that year, in this browser, spent a detail or left its first market, whether it was finished or given up. Any other game is a *first try*. Reloading, or opening another tab, changes neither kind into the other.
- A game with hindsight plays and is ranked like any other. It says "with hindsight" by the date, and New year warns of it beforehand.
- New year warns that the year on show will have no record, exactly when its game is an unfinished first try that has spent a detail or left its first market.
- A year's record is the fortune of its first try, if that was finished. A game with hindsight never sets or changes it. The best fortune with hindsight is kept separately, and the reckoning gives whichever of the two exist.
- A best that was stored before these rules counts as that year's record, though it may not have been a first try. So an unfinished save of that year from back then has hindsight, and any other old save is a first try.
- The page knows only what this browser has kept. It can't tell that a year was seen in another browser, or given up before these rules, or played before the records were cleared or lost. A tab that's been open since before these rules goes on recording as it did.

**A chart shows just what the details spent so far have told,** in its shapes and in its figures. A detail that's still loading hasn't been spent. The solid line never runs into a band's figure, though it may touch today's price, and the dashed line may touch a figure.

**A new game's charts are its own from their first frame,** however it arrives. Within a game, a band glides in as a detail narrows it, and is never drawn narrower than its figures say.

## How it looks

**The page fits from 360 pixels wide, with the browser's text at up to 24 pixels.** It doesn't scroll sideways, cut off words or buttons, or overlap dates. Where a column is narrow, a date's month goes under its day, and the words over a band stop growing once they fill it. What's lettered on the charts themselves stays one size.

**In a high-contrast theme, light or dark, the charts keep their own colors** on their own dark ground. The rest of the page follows the theme.

## The rules that it keeps

These are proved, for every year and every sequence of moves. A *move* is spending a detail, giving the clerk orders, going to the next market, or any slip. Undo takes a move out of the save, so the rules still hold after it.

| Rule | Claimed on |
|-|-|
| A game has the prices that fate.stet makes for its year, and no move changes one. | `Prophecy.new`, `Save.replay`, `Game` |
| Every purchase and sale is at the true price of its day, and none is made ahead of that day. | `Game`, `Game.play` |
| Every band starts as its good's whole range, and always contains the true whole-number price. | `Prophecy.new`, `Forecast`, `Prophecy.band` |
| No move widens a band, at either end. | `Game`, `Game.play` |
| A band narrows only when a detail is spent on it. A question costs one detail, and halves that band and no other. The half depends only on the yes or no. | `Game.play`, `Band.half_with`, `tells_one_bit` |
| Details come only with a new market or a faster ball, and unused ones are lost. | `Game.play` |
| A move is accepted exactly when the details, reach, purse, supply, profits, licence, customer and date allow it. One that's refused changes nothing. | `Game.play`, `Game.allows` |
| The clerk buys only when the bottom of the band on show is above today's price plus storage, by as much as his orders ask. | `Orders.allow`, `Game.deals`, `Game.clerk_plan` |
| He can't peek. In two games that look the same to you, he buys and promises the same, however their futures differ. | `clerk_cannot_peek` |
| He takes the best sure return first, and as much of it as he can. He stops only when no good that he hasn't bought has a deal that his orders, the purse and the market allow. | `Game.clerk_plan`, `clerk.plan` |
| He promises only when the top of the band on show is below the customer's price, by as much as his orders ask. Wherever that's so within reach, he promises all that's still wanted. Each of his promises makes a profit. | `Game.clerk_promises`, `Game` |
| As a market closes, he buys and promises exactly what he planned. At the next one, the lots that are due are sold and the promises that are due are kept, and no others. | `Game.play` |
| His orders stand until you change them, and the ball changes only by the grade that you buy. | `Game.play` |
| A lot of his that's sold on its day always makes a profit after storage. If you sell it early, it counts as your trade, and can lose. | `Game`, `Sale.trader` |
| No market sells more than it has. A lot that's handed back on the same day doesn't count. | `Game` |
| Without a licence there are no promises, open or kept. A licence comes only by being bought, and no move takes it away. | `Game`, `Game.new`, `Game.play` |
| Every promise is kept on its day, at that day's true price. Whatever that price, it loses no more than the deposit that's held for it. | `Game`, `Game.play`, `can_be_kept` |
| An open promise's deposit, worst and best go by its band as it is now, so a detail returns the surplus at once. | `Game`, `Game.play`, `Promise.deposit`, `can_be_kept` |
| No customer is promised more than he wants for a day. A promise can be taken back at the market where it was made, and never later. That returns its deposit and leaves no trade. | `Game`, `Game.play` |
| The purse is never negative, and every penny is in it, in stock, in a deposit or spent on certainty. The year's reckoning adds up. | `Books`, `Game.play`, `reckoning_adds_up` |
| A purchase's worst and best are what it makes at the ends of its band. One that's judged sure makes a profit at every price in the band, and one that's judged hopeless makes a profit at none. | `outlook_is_true`, `verdict` |
| A band in reach is judged a sure promise exactly when there's a licence and it's wholly below the customer's price. It's labelled "no profit" only if it's judged hopeless both to buy and to promise on. | `prospect`, `band_label` |
| Each grade of the ball costs something, and offers more than the ball has now. | `improvements_are_worth_having` |
| A grade is on offer exactly when it would give more details, or show a band that's out of reach. | `Game.grade_on_offer` |
| The stock is listed with its bands as they are now, and not as they were when it was bought. | `Game.stock` |
| A save loads as the game that its year and its moves lead to. Hindsight makes no difference to that game. | `Save.replay` |
| Undo picks the latest slip that was made at this market. Pressing it again picks the one before, and it never reaches an earlier market. | `Save.find_slip`, `Save.latest_slip` |
| After an undo, the purse, the stock, the promises, the ledger, the ball and the licence are as they were before the slip. Any deposit that a detail has freed since then stays in the purse. | `Save.latest_slip` |
| An undo changes no band, price, date or orders, and neither gives back a detail that was spent nor spends one. | `Save.latest_slip` |
| The latest slip can always be undone, unless it's a faster ball or a longer reach that has been used. | `Save.latest_slip` |
| The open promises are sorted soonest first, each once, with ties in the order made. | `Books.soonest_first` |
| Recording a game marks its year as seen if it has spent a detail, has left its first market or has hindsight. No other year is touched. | `Game.new`, `Game.play`, `Fortunes.note` |
| A game that's recorded as having hindsight never sets or changes a record. Once it's finished, it counts towards the best with hindsight. A finished first try sets its year's record, if there's none. | `Fortunes.note` |
| No later game changes or removes a record, or makes the records forget a year that was seen. | `Fortunes` |
| Of the first tries at a year that the records haven't seen, New year's rule picks out exactly those that would leave it seen and without a record. | `no_record_is_lost_unawares` |
| No step of a band's glide leaves either end inside the place that it's going to. | `Shape.approach` |
| When a chart letters a band, the figures are that band's two ends. Its figure for today is the true price, and the solid line's is the customer's. | `Chart.draw_ends`, `Chart.draw_prices`, `Chart.draw_customer` |

The compiler also checks, by the claims in app.stet, that no view or handler makes prices, sharpens a band or passes time except through a new game or a move, and that only the session and a save make moves. By the limits in package.stet, only the session starts a game, so a view can't run one of its own to look ahead in.

The proofs stop at the rules. They're about calls that return, so they don't rule out a panic, and they take the numbers in the tables as given. They don't say that the page shows what the rules worked out, or that it keeps a detail secret while it's loading.

These are only tested:

- That a year keeps its prices from one version to the next. fate.tests has a fingerprint of every price in all 9,999 years. The gate runs it natively, and as the page's JavaScript.
- That a saved move keeps its meaning. save.tests has two fingerprints of a hundred years. The first is from before promises, and shows that a game without a licence has the fortune that it had. The second has every kind of move.
- Which sales and promises the reckoning counts as yours, and which as the clerk's. Only its total is proved. promise.tests also plays generated years beside a plain model of promises.
- That the button and U store the save that Undo worked out, that the button names the right slip, and what becomes of details that are loading. undo.tests also plays generated markets beside a plain model of Undo.
- Which games have hindsight, and that every game is recorded as the right kind. records.tests tries reloads, two tabs, old saves, and storage that's lost or full.
- That New year shows its warning by that rule. records.tests gives games up, and sees whether each lost its year a record.
- The warning about saving. notices.tests compares what's stored with what a browser with room has, and scrolls five sizes of window.
- The notices about what can't be read, which are marked as alerts, and a sure promise's description. But no real screen reader was tried.
- That a grade of the ball, once it's bought, gives the details or the reach that were offered.
- The numbers: each grade's amount and cost, each good's range, storage and supply, each customer's price and limit, the opening purse, the dates and the ranks.
- That a save reaches the browser's storage and comes back, and that one from the first version still leads to the same game.
- That a press changes only the game that's on show, even in a tab that has missed another's save. A browser can't lock its storage, so of two saves within a few milliseconds, one may be lost.
- That neither the page's words nor its canvases give a detail away while it's loading, and that whatever is loading arrives before the market closes.
- All that the page shows. That includes which bands it calls "sure profit" or "sure promise", and that a chart letters every band, in the right place, from the game on show. Page tests compare its figures with sums done by hand, and read the bands, the dashed and solid lines and the prices back from the canvas's pixels. chart.tests hears what each chart letters, and where, through a whole year, and that wool's figures keep clear of the solid line at three sizes of window.
- That a band glides to where its figures say, and that a new game's charts don't glide at all. chart.tests hears every frame as five games take each other's place.
- That the page fits, and that the charts can be read in a high-contrast theme. A page test can't enlarge text or force colors, so scripts in test/ drive Chromium. They measure the words of 17 screens in ten windows, in the fonts at hand, and compare the charts' pixels with and without a theme. No real phone or theme was tried.
- The balance. Robots play whole years, to check that choosing where to look pays, that the first speed and reach and the licence earn their cost, and that the fastest ball isn't the best buy.

The ranges of days, quantities and years are checked at run time, as a save is read. A save that breaks one can't be read, so it starts a fresh game.

The pictures of the seer and the goods, and which past dates the charts give, were only checked by eye. The figures are checked as far as `Ink` in paint.stet, which hands them to the browser. Past that, a test sees that they leave ink, but can't read it. No test listens to the chimes.

## The code

It's all in site/src.

- **The rules** have no vars or views. Start at game.stet, then read prophecy.stet, clerk.stet, promise.stet and books.stet. Undo is in save.stet.
- **session.stet** has the state. A save is a year and its moves, which are played again on loading, so neither the prices nor what a move does may change. If fate.tests, save.tests or the old save in session.tests fails, one of them has, so mend the code.
- **drawing/** paints the canvases, with all text going through `Sheet.write`, and **views/** has the markup. Each band has a real button over it, so the game can be played by keyboard.

It uses Stet's look, dialog, shortcuts, icons and data_table. It leaves out toasts, since a market's sales should stay on show until the next one. The notices use the look's alert, since a toast would cover the charts on a phone, and can be taken back at a move only if it has a second button. The storage library's own notice is off, since it covers the main buttons on a phone, and is gone once it's dismissed. It also leaves out tooltips, since a band's question also has to show without a pointer, at the first market. And it leaves out extra/undo, which goes back to an earlier version of a value, since Undo here has to keep the details and orders that came later.
