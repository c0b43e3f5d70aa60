# Prophecy Still Loading

This is a trading game about how much certainty is worth buying. A fairground seer can see the year's prices for onions, candles and wool, but her crystal ball downloads them one yes or no at a time. You have 200p and 27 markets, a fortnight apart, in which to make your fortune.

The game is a web page. With Stet and Node 22.15 or later, run this and open the address that it prints.

    stet run --watch

Stet's pages are experimental, and this one has been tried only in Chromium.

## How to play

Each good has a chart, where a *band* shows the prices that are still possible on a day to come. Press a band to spend a *detail*, which halves it. The dashed line is today's price plus storage, so a band that's wholly above it is a sure profit, and your clerk will buy.

Your first game opens on 1 Jan 1750. Try this.

1. On the candles' chart, press the band over 29 Jan. It narrows from 1–128p to 65–128p.
2. Look at your clerk. A crate costs 17p, plus 2p to store it until then, so he plans to buy ten, and is sure of at least 460p profit.
3. Press **Next market**. He spends 190p, which leaves you 10p.
4. Press **Next market** again. It's 29 Jan, candles fetch 100p, and you have 1,010p.

Now spend some of that on a faster ball, or on a longer reach. A market has only so much for sale, so seeing a high price sooner lets you stock up more often. **Buy…** lets you take risks that the clerk won't, and a licence makes low bands pay too. Each band is a button, so you can also play by keyboard.

## The rules

### The ball

- A year's number decides its prices, so a friend can play the same one.
- Every band starts as its good's whole range.
- Details come only with a new market or a faster ball, and unused ones are lost.
- A detail isn't spent until it has loaded, and nothing gives it away before then. Whatever is loading arrives before the market closes.
- An improvement is paid for from profits, and works at once. It's on offer exactly when it would give more details or show a band that's out of reach, so no more reach is sold once the ball sees 31 December.

### Buying

- Every purchase and sale is at the true price of its day, and none is made ahead of that day.
- You buy for a later day within reach, and the lot is sold on that day. Storage is paid in advance, and selling early refunds what's left of it.
- No market sells more than it has. A lot that's handed back on the same day doesn't count.

### Promises

A contractor's licence costs 300p, and lasts the year. It's bought like an improvement, counts under "Spent on certainty", and isn't sold once the year is over. Without it there are no promises.

You promise some units of one good for a later day within reach. On that day, each unit makes the customer's price less the true price, which may be a loss. There's no storage, and the stall and the stock are untouched.

| Customer | Pays | Wants for any one day, from you and the clerk together |
|-|-|-|
| The innkeeper | 22p a sack of onions | up to 20 |
| The bishop | 44p a crate of candles | up to 10 |
| The navy | 88p a bale of wool | up to 6 |

- The deposit for each unit is the amount by which the band's top exceeds the customer's price, if it does. A promise is refused if the purse can't pay that.
- When a detail lowers the top, the surplus returns at once. The rest returns on the day, with the profit or less the loss. A deposit can't be spent, but like stock it isn't a loss when working out what can be spared.
- A promise can be taken back at the market where it was made, even after a detail has been spent on its band. That returns its deposit, and leaves nothing in the ledger. After that it's binding.
- Open promises are listed soonest first, with ties in the order made. A kept one counts in the reckoning under whoever made it.
- The solid line is the customer's price. With a licence, a band that's wholly below it is a "sure promise", whether or not more is wanted. A band is called "no profit" only if neither buying nor promising could make one.

### The clerk

- He trades as you leave a market, exactly as he planned.
- His orders stand until you change them. He can take any sure profit, hold out for a sure 10% or 25%, or do nothing. A purchase is measured against its cost, and a promise against its band's top.
- He buys the best sure return first, and as much of it as he can. He stops only when no good that he hasn't bought has a deal that his orders, the purse and the market allow.
- He promises all that's still wanted, wherever there's a sure promise in reach that his orders allow.
- If you sell a lot of his early, it counts as your trade, and can lose.

### Undo

A *slip* is buying by hand, "Sell now", making a promise or taking one back, or buying an improvement or the licence. Undo, or the key U, reverses the latest slip at this market that hasn't been undone. It never reaches an earlier market, and there's no redo.

- It's as if the slip had never been made, so it costs nothing and leaves no trace in the takings, the ledger or the reckoning. A lot that comes back is its first buyer's again, in its old place. A promise that comes back has the deposit that its band now calls for.
- It reverses nothing else. The clerk's orders stay, a detail stays spent, and a deposit that the detail freed stays in the purse.
- An improvement that has been used can't be undone, and nor can the slips before it. A faster ball is used once more details have been spent at this market than the slower one gave. A longer reach is used once a detail has been spent on a day that only it could see.
- A detail that's loading doesn't stop an undo. It goes on loading if the ball can still give it, and is dropped if not.
- The button says what it will undo, or is dimmed and says why. It isn't shown once the year is over. A double click or a held key counts once. Like the other keys, U does nothing in a dialog, or while the clerk's orders have the focus.

### Records

A game has *seen* its year once it has spent a detail or left its first market. A game has *hindsight* if an earlier one in this browser saw its year, whether that was finished or given up. Any other game is a *first try*. Reloading, or opening another tab, changes neither kind into the other.

- A year's record is the fortune of its first try, if that was finished. New year warns that the year on show will have no record exactly when its game is an unfinished first try that has seen it.
- A game with hindsight plays and is ranked like any other, but never sets or changes a record. It says "with hindsight" by the date, and New year warns of that beforehand. The best fortune with hindsight is kept separately, and the reckoning gives whichever of the two exist.
- The page knows only what this browser has kept. It can't tell that a year was seen in another browser, or before the records were cleared or lost.

### Saving

The game is saved in your browser, and its tabs share one game. If a tab has fallen behind another, a press there only brings it up to date. A browser can't lock its storage, so of two saves within a few milliseconds, one may be lost.

**If a save can't be read,** a notice says that a fresh game stands in for it. That includes a save with a day, a quantity or a year that's out of range. Another notice says when the records can't be read, and so start again. Each stays until it's dismissed, a move is made or a year is started. A reload says so again until something new is saved, and the unread text is then kept under `game.unread` or `fortunes.unread`.

**If saving fails,** a warning stays at the top of the window until the game and the records are both stored again. It can't be dismissed, and never covers Next market or Undo. Play goes on, and each move or new year tries again.

- A reload brings back the last stored game as it was, so a first try stays one, whatever was seen since. The one exception is an old save, below.
- If another tab saves in the meantime, the tab that failed doesn't overwrite that. It goes on warning until it's reloaded.
- If only Mute can't be saved, nothing is said, and the choice lasts until a reload.

**An old save leads to the same game,** since saves have no version, and neither a year's prices nor the meaning of a move ever changes. A version of the page that has no promises can't read a save with a licence.

A version that has no hindsight stores only each year's best, and goes on doing so in a tab that's still open. Such a best counts as the record, though it may not have been a first try, and a year that was given up there is unknown. An unfinished save from that version has hindsight if the records know its year, and any other is a first try. So one can gain hindsight at a reload, if the records were stored and it wasn't.

### What the page shows

- A chart shows just what the details spent so far have told, in its shapes and its figures. The solid line never runs into a band's figure, though it may touch today's price, and the dashed line may touch a figure.
- A band glides in as a detail narrows it, and is never drawn narrower than its figures say. A new game's charts are its own from their first frame, however it arrives.
- The page fits from 360 pixels wide, with the browser's text at up to 24 pixels. It doesn't scroll sideways, cut off words or buttons, or overlap dates. In a narrow column, a date's month goes under its day, and the words over a band stop growing once they fill it. What's lettered on the charts stays one size.
- In a high-contrast theme, light or dark, the charts keep their own colors on their own dark ground. The rest of the page follows the theme.

## What is proved

The proofs cover every year and every sequence of moves. A *move* is spending a detail, giving orders, going to the next market, or any slip. Undo takes a move out of the save, so they still hold after it.

These are the rules in SPEC.md.

| Rule | Claimed on |
|-|-|
| The future is fixed at the start. A game has its year's prices, and no move changes one. | `Prophecy.new`, `Save.replay`, `Game` |
| Every band contains the true whole-number price. | `Forecast`, `Prophecy.band` |
| A question costs one detail and halves one band, and the half depends only on the yes or no. Nothing else narrows a band, and nothing widens one at either end. | `Game`, `Game.play`, `Band.half_with`, `tells_one_bit` |
| The clerk trades only when the band on show guarantees a profit after storage. Each promise of his makes one, and so does each lot of his that's sold on its day. | `Game`, `Game.clerk_plan`, `Game.clerk_promises` |

These guarantees are proved as well.

| Guarantee | Claimed on |
|-|-|
| The clerk can't peek. In two games that look the same to you, he buys and promises the same. | `clerk_cannot_peek` |
| A move is accepted exactly when the rules allow it, and one that's refused changes nothing. The ball and the licence change only by being bought. | `Game.play`, `Game.allows` |
| The purse is never negative, and every penny is in it, in stock, in a deposit or spent on certainty. The year's reckoning adds up. | `Books`, `reckoning_adds_up` |
| Every promise is kept on its day, and loses no more than its deposit. | `Game`, `Game.play`, `can_be_kept` |
| A trade's worst and best are what it makes at the ends of its band. Stock and open promises go by their bands as they are now. | `outlook_is_true`, `can_be_kept`, `Game.stock`, `Game` |
| A trade that's judged sure makes a profit at every price in its band, and one that's judged hopeless makes a profit at none. | verdict.stet |
| Each grade of the ball costs something, and offers more than the last. | `improvements_are_worth_having` |
| A save loads as the game that its year and its moves lead to, with or without hindsight. | `Save.replay` |
| No later game changes or removes a record, or makes the records forget a year that was seen. | `Records` |

So are these parts of the rules above.

| Section | What is proved | Claimed on |
|-|-|-|
| The ball | How bands start, how details come and go, and when an improvement is offered and paid for | `Prophecy.new`, `Game.play`, `Game.grade_on_offer` |
| Buying | All of it | `Game`, `Game.play`, `Sale.takings` |
| Promises | The need for a licence, the customers' limits, deposits, taking back, the order of the list, and which bands are judged "sure promise" or "no profit" | `Game`, `Game.play`, `Books.soonest_first`, verdict.stet, `band_label` |
| The clerk | All of it | `Game.play`, `Game.clerk_plan`, `Game.clerk_promises`, `Orders.allow`, `Sale.trader` |
| Undo | Which slip is picked, what comes back, what stays, and when it can't be undone | `find_slip`, `latest_slip` |
| Records | What recording each kind of game does to its year and to no other, and which first tries have a record to lose | `Records.note`, `Game.play`, `no_record_is_lost_unawares` |
| What the page shows | That no step of a glide leaves a band inside the place that it's going to, and that whenever a chart letters a band's ends, today's price or the customer's, the figures are right | `Shape.approach`, `Chart.draw_ends`, `Chart.draw_prices`, `Chart.draw_customer` |

The compiler also checks that no view can look ahead. By the claims in app.stet, prices are made, bands sharpened and time passed only through a new game or a move, and only the session, a save and Undo make moves. By the limits in package.stet, a game is started only for the session.

The proofs are about calls that return, so they don't rule out a panic. They take the numbers in the code's tables as given, and they don't say that the page shows what the rules worked out.

## What is only tested

- Prices and saved moves keep their meaning from one version to the next. fate.tests has a fingerprint of all 9,999 years, which is checked natively and as the page's JavaScript. save.tests has two of a hundred years' play, without promises and with them.
- The numbers are right: the grades, ranges, storage, supplies, customers, opening purse, dates and ranks. A grade that's bought gives the details or the reach that were offered.
- The reckoning counts each sale and promise under the right trader. Only its total is proved.
- Undo's button and key name the right slip and store the result. Promises and Undo are each also played beside a plain model, on generated moves.
- A detail that's loading keeps its rules, and shows in neither the page's words nor its canvases.
- The right games have hindsight, each is recorded as the right kind, and New year shows its warnings. records.tests tries reloads, two tabs, old saves, and storage that's lost or full.
- A save reaches storage and comes back, a tab that's behind changes nothing, and the notices and the warning show when they should. The ranges in a save are checked each time that it's read.
- The page shows what the rules worked out, as in the example above. Page tests compare its figures with sums done by hand, read the charts back from their pixels, and hear what each one letters, and where, through a whole year and from frame to frame.
- The page fits, and can be read in high contrast. Scripts in test/ drive Chromium through 17 screens in ten windows, in the fonts at hand, and compare the charts with and without a theme.
- The game is balanced. Robots check that choosing where to look pays, that the first speed and reach and the licence earn their cost, and that the fastest ball isn't the best buy.

Some things aren't tested at all. The pictures of the seer and the goods, and which past dates the charts give, were checked only by eye. Past `Ink` in paint.stet, a test sees that a figure leaves ink, but can't read it. No test listens to the chimes, or tries an old save gaining hindsight at a reload. The notices are marked as alerts and the bands have descriptions, but no real screen reader, phone or theme was tried.

## The code

    stet prove           # proves the claims
    stet test --scripts  # runs the tests, which need Chromium
    stet release         # writes the site to site/dist

It's all in site/src.

- **The rules** have no vars or views. Start at game.stet, and then read prophecy.stet, clerk.stet, promise.stet and books.stet. After those come save.stet, undo.stet and records.stet.
- **session.stet** has the state. If a fingerprint or the old save in session.tests fails, a price or a move has changed its meaning, so mend the code.
- **drawing/** paints the canvases, with all text going through `Sheet.write`. **views/** has the markup, with each file's styles beside it.
- **The tests** share their openings in starts.tests, their generated moves in steps.tests, their clicks in helpers.tests and their reading of charts in drawing/pixels.tests. The spec functions, the plain models and the tests' scale for a chart repeat the code on purpose, so keep them apart from it.

The page uses Stet's look, dialog, shortcuts, icons and data_table. It leaves out these parts.

- Toasts would go too soon for a market's sales. As notices, they'd cover the charts on a phone, and could be taken back at a move only with a second button.
- The storage library's own notice covers the main buttons on a phone, and is gone once it's dismissed.
- Tooltips need a pointer, and a band's question has to show without one at the first market.
- extra/undo goes back to an earlier value, and Undo here has to keep the details and orders that came later.
