// The business side: what the clerk means to do, what was just sold, and what's in store.
import ../calendar { date }
import ../clerk { Orders }
import ../goods { Good }
import ../lot { Lot, Trader }
import ../session
import ../words { gain, money }
import ./parts { Profit, Stock }

pub view Clerk() {
  live plan = session.game.clerk_plan()
  live promises = session.game.clerk_promises()

  <section id="clerk" class="panel">
    <h2>{clerk_heading(not @plan.is_empty(), not @promises.is_empty())}</h2>
    if @plan.is_empty() and @promises.is_empty() {
      <p class="muted">{words.clerk_excuse(session.game)}</p>
    } else {
      <ul class="rows">
        for lot in @plan key lot.deal.good {
          <li>
            <Stock good={lot.deal.good} quantity={lot.quantity}>
              <small>"{money(lot.cost())}, to sell on {date(lot.deal.due)}"</small>
            </Stock>
            <Guarantee pennies={lot.worst()}/>
          </li>
        }
        for promise in @promises key (promise.contract.good, promise.contract.due) {
          good = promise.contract.good
          <li>
            <Stock good={good} quantity={promise.quantity}>
              <small>"A promise for {date(promise.contract.due)}, at {money(good.pays)}"</small>
            </Stock>
            <Guarantee pennies={promise.worst()}/>
          </li>
        }
      </ul>
    }
    <select
      aria-label="The clerk’s orders"
      value={session.game.orders}
      on.change={session.play(:instruct(value))}
    >
      for orders in Orders.all { <option value={orders.name}>{orders.label}</option> }
    </select>
  </section>
}

table clerk_heading(will_buy: Bool, will_promise: Bool) -> Str {
  false | false => "Your clerk"
  true  | false => "Your clerk will buy"
  false | true  => "Your clerk will promise"
  true  | true  => "Your clerk will buy and promise"
}

view Guarantee(pennies: Int) {
  <div class="figure">
    <b class="sure">{gain(pennies)}</b>
    <small>"at least"</small>
  </div>
}

pub view Takings() {
  live sales = session.game.books.trades().filter(sale => sale.day == session.game.today())
  live deliveries = session.game.books.kept_on(session.game.today())

  if not (@sales.is_empty() and @deliveries.is_empty()) {
    <section id="takings" class="panel" key={session.game.today()}>
      <h2>"Sold today"</h2>
      <ul class="rows">
        for good in Good.all {
          sold = @sales.filter(sale => sale.lot.deal.good == good)
          first = sold.first() else continue
          <li>
            <span class="stock {good.name}">
              "{good.amount(sold.sum(sale => Int(sale.lot.quantity)))} at {money(first.price)}"
            </span>
            <Profit pennies={sold.sum(sale => sale.profit())}/>
          </li>
        }
        for good in Good.all {
          for maker in Trader.all {
            kept = @deliveries.filter(
              it => it.promise.contract.good == good and it.promise.maker == maker
            )
            first = kept.first() else continue
            whose = if maker == :clerk { "Clerk’s" } else { "Your" }
            <li>
              <Stock good={good} quantity={kept.sum(it => Int(it.promise.quantity))}>
                <small>"{whose} promise, bought at {money(first.price)}"</small>
              </Stock>
              <Profit pennies={kept.sum(it => it.profit())}/>
            </li>
          }
        }
      </ul>
    </section>
  }
}

pub view Storehouse() {
  live stock = session.game.stock()

  <section id="store" class="panel" tabindex="-1">
    <h2>"In store"</h2>
    if @stock.is_empty() {
      <p class="muted">"Nothing but a cat."</p>
    } else {
      <ul class="rows">
        for index, lot in @stock key index { <StoredLot index={index} lot={lot}/> }
      </ul>
    }
  </section>
}

view StoredLot(index: Int, lot: Lot) {
  live price = session.game.prophecy.price_today(lot.deal.good)
  live profit = gain(lot.profit(session.game.today(), @price))

  <li>
    <Stock good={lot.deal.good} quantity={lot.quantity}>
      <small>"{date(lot.deal.due)}: {words.outlook(lot.worst(), lot.best())}"</small>
    </Stock>
    // The next lot slides under the pointer, so a double click mustn't sell that too.
    <button
      class="small sell"
      aria-label="Sell now: {lot.deal.good.amount(lot.quantity)}, {@profit}"
      on.click={if event.click_count <= 1 { session.play(:sell(index)) }}
    >
      "Sell now" <small>{@profit}</small>
    </button>
  </li>
}
