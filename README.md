# Prophecy Still Loading

A trading game about how much certainty is worth buying. A fairground seer can see the year's prices for onions, candles and wool, but her crystal ball downloads them one yes or no at a time. You have 200p and 27 markets, a fortnight apart.

- **Pick a band** to spend a detail and halve it. Details that you don't use are lost.
- **Get a whole band above the dashed line,** which is today's price plus storage. Your clerk buys on that guarantee as you leave for the next market, and sells on the day.
- **Buy by hand** to take risks that he won't. Storage is paid in advance, and selling early refunds what's left of it.
- **Spend profits on speed or reach.** A market has only so much for sale, so seeing a high price sooner lets you stock up more often.

The game is saved in your browser. A year's number decides its prices, so a friend can play the same one.

It's written in Stet, whose pages are experimental, and has been tried only in Chromium.

    stet run --watch    # serves it at http://127.0.0.1:8080
    stet prove          # proves the claims
    stet test           # needs Node 22.15 or later, and Chromium
    stet release        # writes the site to site/dist

## The rules that it keeps

These are proved, for every year and every sequence of moves.

| Rule | Claimed on |
|-|-|
| No move changes a true price, and every sale is at the true price of its day. | `Game.play`, `Game` |
| Every band contains the true whole-number price. | `Forecast`, `Prophecy.band` |
| No move widens a band, at either end. | `Game.play` |
| A question that's allowed costs one detail and halves its band. The half depends only on the yes or no. | `Game.play`, `Band.half_with`, `tells_one_bit` |
| The clerk buys only when the bottom of a band is above today's price plus storage. | `Orders.allow`, `Game.clerk_plan`, `Game.play` |
| A lot of his that's sold on its day always makes a profit after storage. If you sell it early, it counts as your trade, and can lose. | `Game` |
| The purse is never negative, and every penny is in it, in stock or spent on the ball. | `Books` |
| A move that's refused changes nothing. | `Game.play` |

These are only tested:

- Which moves are allowed, including the limits on details, reach and each market's supply.
- That the clerk does buy when he can, and takes the best return first.
- That each good and day is given the price that fate.stet made for it.
- All that the page shows, saves and loads. Page tests compare its figures with sums done by hand, and read the bands, the dashed line and the prices back from the canvas's pixels.
- The balance. Robots play whole years, to check that choosing where to look pays, that the first speed and reach earn their cost, and that the fastest ball isn't the best buy.

The pictures of the seer and the goods, and the numbers that are lettered on the canvas, were only checked by eye. No test listens to the chimes.

## The code

It's all in site/src.

- **The rules** have no vars or views. Start at game.stet, then read prophecy.stet, clerk.stet and books.stet.
- **session.stet** has the state. A save is a year and its moves, which are played again on loading, so a change to the prices or the rules changes games that are under way.
- **drawing/** paints the canvases, and **views/** has the markup. Each band has a real button over it, so the game can be played by keyboard.

It uses Stet's look, dialog, shortcuts, icons and data_table. It leaves out toasts, since a market's sales should stay on show until the next one, and tooltips, since a band's question also has to show without a pointer, at the first market.
