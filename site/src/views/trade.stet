// The dialog for buying or promising by hand, where the player may take the risks that the clerk
// won't.
import widgets/dialog { Dialog }
import ../band { Band }
import ../calendar { Day, date }
import ../goods { Good }
import ../lot { Deal, Lot, Quantity }
import ../promise { Contract, Promise }
import ../session
import ../verdict { Verdict }
import ../words { money, outlook }
import ./parts { Profit }

pub table Trade | verb: Str | label: Str     | question: Str                    | availability: Str {
  buying        | "Buy"     | "The stall"    | "When will you sell?"            | "for sale"
  promising     | "Promise" | "The customer" | "When will you buy and deliver?" | "wanted"
}

type Terms = deal(Deal) | contract(Contract)

// A day that can be chosen. `worst` and `best` are for one unit. `available` is how many units are
// for sale or wanted, and `most` is how many of those the purse allows.
data Choice {
  terms: Terms,
  key due: Day,
  band: Band,
  verdict: Verdict,
  worst: Int,
  best: Int,
  available: Int,
  most: Quantity?,
}

fn Trade.choices(self, good: Good) -> List<Choice> {
  match self {
    :buying => session.game.deals(good).map(deal => Choice {
      terms: :deal(deal),
      due: deal.due,
      band: deal.band,
      verdict: Verdict.of_deal(deal),
      worst: deal.worst(),
      best: deal.best(),
      available: session.game.books.for_sale(good, deal.bought),
      most: session.game.most(deal),
    })
    :promising => session.game.contracts(good).map(contract => Choice {
      terms: :contract(contract),
      due: contract.due,
      band: contract.band,
      verdict: Verdict.of_contract(contract),
      worst: contract.worst(),
      best: contract.best(),
      available: session.game.books.wanted(good, contract.due),
      most: session.game.most_to_promise(contract),
    })
  }
}

// As many units as the player has asked for, or else as many as can be had.
fn Choice.quantity(self, asked: Int?) -> Quantity? {
  most = try @most
  (asked else most).clamp(1, most)
}

fn Trade.heading(self, good: Good) -> Text {
  match self {
    :buying => "{good.label} at {money(session.game.prophecy.price_today(good))} a {good.unit}"
    :promising => "{good.customer} pays {money(good.pays)} a {good.unit}"
  }
}

// Why not even one unit can be had.
fn Trade.refusal(self, good: Good, available: Int) -> Text {
  match self {
    :buying if available == 0 => "You’ve bought all there is today."
    :buying => "Your purse can’t pay for a {good.unit} and its storage."
    :promising if available == 0 => "{good.customer} wants no more for that day."
    :promising => "Your purse can’t pay the deposit for a {good.unit}."
  }
}

pub view TradeButton(trade: Trade, good: Good) {
  var is_open = false

  // Another tab may move on to a market with other prices, and other days in reach.
  task close_with_market {
    restart on session.year, session.game.today()

    @is_open = false
  }

  <button class="small" aria-label="{trade.verb} {good.name}" on.click={@is_open = true}>
    "{trade.verb}…"
  </button>
  if @is_open {
    <TradeDialog trade={trade} good={good} on.close={@is_open = false}/>
  }
}

view TradeDialog(trade: Trade, good: Good, on.close) {
  live choices = trade.choices(good)

  // It opens on the safest day.
  var due: Day? = @choices.max_by(choice => choice.worst)?.due
  var asked: Int? = none

  live chosen = @choices.first_where(choice => choice.due == @due)
  live available = @chosen?.available else 0
  live quantity = @chosen?.quantity(@asked)

  // Another tab may undo the reach that sees the chosen day.
  task close_out_of_reach {
    run while @due is some(day) and day > session.game.horizon()

    on.close()
  }

  fn agree() {
    (some(day), some(units)) = (@due, @quantity) else return
    was_made = session.play(match trade {
      :buying => :buy(good, day, units)
      :promising => :promise(good, day, units)
    })

    if was_made { on.close() }
  }

  <Dialog aria-label={trade.label} on.close={on.close()}>
    <form on.submit={agree()}>
      <h2>{trade.heading(good)}</h2>
      <fieldset>
        <legend>{trade.question}</legend>
        for choice in @choices {
          <DayRadio choice={choice} is_chosen={choice.due == @due} on.choose={@due = choice.due}/>
        }
      </fieldset>
      if @chosen is some(chosen) and @quantity is some(quantity) {
        <label>
          <span id="amount">"{good.amount(quantity)}, of {@available} {trade.availability}"</span>
          <input
            type="range"
            aria-label="How many"
            min="1"
            max={@available}
            value={Int(quantity)}
            on.input={@asked = value}
          />
        </label>
        <Bill terms={chosen.terms} quantity={quantity}/>
      } else {
        <p role="status">{trade.refusal(good, @available)}</p>
      }
      <footer>
        <button type="button" on.click={on.close()}>"Cancel"</button>
        <button class="primary" disabled={@quantity is none}>{trade.verb}</button>
      </footer>
    </form>
  </Dialog>
}

view DayRadio(choice: Choice, is_chosen: Bool, on.choose) {
  <label class="choice">
    <input
      type="radio"
      name="due"
      id="due-{choice.due}"
      checked={is_chosen}
      on.change={on.choose()}
    />
    <b>{date(choice.due)}</b>
    <span class="muted">"at {choice.band.text()}"</span>
    <span
      class="outcome"
      class.sure={choice.verdict == :sure}
      class.loss={choice.verdict == :hopeless}
    >
      "{outlook(choice.worst, choice.best)} each"
    </span>
  </label>
}

view Bill(terms: Terms, quantity: Quantity) {
  <dl id="bill" class="figures">
    match terms {
      :deal(deal) => {
        lot = Lot { deal, quantity }
        goods_cost = quantity * deal.price
        <Cost name="Goods" pennies={goods_cost}/>
        <Cost name="Storage" pennies={lot.cost() - goods_cost}/>
        <Risk worst={lot.worst()} best={lot.best()}/>
      }
      :contract(contract) => {
        promise = Promise { contract, quantity }
        <Cost name="Deposit" pennies={promise.deposit()}/>
        <Risk worst={promise.worst()} best={promise.best()}/>
      }
    }
  </dl>
}

view Cost(name: Str, pennies: Int) {
  <div><dt>{name}</dt><dd>{money(pennies)}</dd></div>
}

view Risk(worst: Int, best: Int) {
  <div><dt>"At worst"</dt><dd><Profit pennies={worst}/></dd></div>
  <div><dt>"At best"</dt><dd><Profit pennies={best}/></dd></div>
}
