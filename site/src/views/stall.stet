// Buying by hand, where the player may take the risks that the clerk won't.
import widgets/dialog { Dialog }
import ../band { Band }
import ../calendar { Day, date }
import ../goods { Good }
import ../lot { Deal, Lot }
import ../session
import ../verdict { Verdict }
import ../words { money }
import ./parts { Profit }

pub view BuyButton(good: Good) {
  var is_open = false

  // Another tab may move on to a market with other prices.
  task close_with_market {
    restart on session.year, session.game.today()

    @is_open = false
  }

  <button class="small" aria-label="Buy {good.name}" on.click={@is_open = true}>"Buy…"</button>
  if @is_open { <Stall good={good} on.close={@is_open = false}/> }
}

view Stall(good: Good, on.close) {
  live deals = session.game.deals(good)
  live for_sale = session.game.books.for_sale(good, session.game.today())

  var due: Day? = safest_day(good)
  var wanted = good.supply

  live lot = order(@deals.first_where(deal => deal.due == @due), @wanted)

  // Another tab may undo the reach that sees the chosen day.
  task close_out_of_reach {
    run while @due is some(day) and day > session.game.horizon()

    on.close()
  }

  fn buy() {
    chosen = @lot else return
    if session.play(:buy(good, chosen.deal.due, chosen.quantity)) { on.close() }
  }

  <Dialog aria-label="The stall" on.close={on.close()}>
    <form on.submit={buy()}>
      <h2>"{good.label} at {money(session.game.prophecy.price_today(good))} a {good.unit}"</h2>
      <fieldset>
        <legend>"When will you sell?"</legend>
        for deal in @deals key deal.due {
          <Choice
            due={deal.due}
            band={deal.band}
            verdict={Verdict.of_deal(deal)}
            is_chosen={deal.due == @due}
            on.choose={@due = deal.due}
          >
            "{words.outlook(deal.worst(), deal.best())} each"
          </Choice>
        }
      </fieldset>
      if @lot is some(lot) {
        <label>
          <span id="amount">"{good.amount(lot.quantity)}, of {@for_sale} for sale"</span>
          <input
            type="range"
            aria-label="How many"
            min="1"
            max={@for_sale}
            value={Int(lot.quantity)}
            on.input={@wanted = value}
          />
        </label>
        <Bill lot={lot}/>
      } else {
        <p role="status">
          if @for_sale == 0 {
            "You’ve bought all there is today."
          } else {
            "Your purse can’t pay for a {good.unit} and its storage."
          }
        </p>
      }
      <footer>
        <button type="button" on.click={on.close()}>"Cancel"</button>
        <button class="primary" disabled={@lot is none}>"Buy"</button>
      </footer>
    </form>
  </Dialog>
}

fn safest_day(good: Good) -> Day? { session.game.deals(good).max_by(deal => deal.worst())?.due }

// As many as are wanted, or else as many as can be had.
fn order(chosen: Deal?, wanted: Int) -> Lot? {
  deal = try chosen
  Lot { deal, quantity: wanted.clamp(1, try session.game.most(deal)) }
}

// A day to choose. `children` says what one unit would make.
pub view Choice(
  due: Day,
  band: Band,
  verdict: Verdict,
  is_chosen: Bool,
  children: view(),
  on.choose,
) {
  <label class="choice">
    <input type="radio" name="due" id="due-{due}" checked={is_chosen} on.change={on.choose()}/>
    <b>{date(due)}</b>
    <span class="muted">"at {band.text()}"</span>
    <span class="outcome" class.sure={verdict == :sure} class.loss={verdict == :hopeless}>
      children()
    </span>
  </label>
}

view Bill(lot: Lot) {
  live goods_cost = lot.quantity * lot.deal.price

  <dl id="bill" class="figures">
    <div><dt>"Goods"</dt><dd>{money(@goods_cost)}</dd></div>
    <div><dt>"Storage"</dt><dd>{money(lot.cost() - @goods_cost)}</dd></div>
    <div><dt>"At worst"</dt><dd><Profit pennies={lot.worst()}/></dd></div>
    <div><dt>"At best"</dt><dd><Profit pennies={lot.best()}/></dd></div>
  </dl>
}
