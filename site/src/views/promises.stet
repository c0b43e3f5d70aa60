// Promising by hand, and the promises that are still open.
import widgets/dialog { Dialog }
import ../calendar { Day, date }
import ../goods { Good }
import ../promise { Contract, Promise }
import ../session
import ../verdict { Verdict }
import ../words { money }
import ./parts { Profit, Stock }
import ./stall { Choice }

pub view PromiseButton(good: Good) {
  var is_open = false

  // Another tab may move on to a market with other days in reach.
  task close_with_market {
    restart on session.year, session.game.today()

    @is_open = false
  }

  <button class="small" aria-label="Promise {good.name}" on.click={@is_open = true}>
    "Promise…"
  </button>
  if @is_open { <Customer good={good} on.close={@is_open = false}/> }
}

view Customer(good: Good, on.close) {
  var due = safest_day(good)
  var asked = good.wants

  live contract = session.game.contracts(good).first_where(contract => contract.due == @due)
  live wanted = @due.map(day => session.game.books.wanted(good, day)) else 0
  live promise = draft(@contract, @asked)

  // Another tab may undo the reach that sees the chosen day.
  task close_out_of_reach {
    run while @due is some(day) and day > session.game.horizon()

    on.close()
  }

  fn sign() {
    chosen = @promise else return
    if session.play(:promise(good, chosen.contract.due, chosen.quantity)) { on.close() }
  }

  <Dialog aria-label="The customer" on.close={on.close()}>
    <form on.submit={sign()}>
      <h2>"{good.customer} pays {money(good.pays)} a {good.unit}"</h2>
      <fieldset>
        <legend>"When will you buy and deliver?"</legend>
        for contract in session.game.contracts(good) key contract.due {
          <Choice
            due={contract.due}
            band={contract.band}
            verdict={Verdict.of_contract(contract)}
            is_chosen={contract.due == @due}
            on.choose={@due = contract.due}
          >
            "{words.outlook(contract.worst(), contract.best())} each"
          </Choice>
        }
      </fieldset>
      if @promise is some(promise) {
        <label>
          <span id="amount">"{good.amount(promise.quantity)}, of {@wanted} wanted"</span>
          <input
            type="range"
            aria-label="How many"
            min="1"
            max={@wanted}
            value={Int(promise.quantity)}
            on.input={@asked = value}
          />
        </label>
        <dl id="bill" class="figures">
          <div><dt>"Deposit"</dt><dd>{money(promise.deposit())}</dd></div>
          <div><dt>"At worst"</dt><dd><Profit pennies={promise.worst()}/></dd></div>
          <div><dt>"At best"</dt><dd><Profit pennies={promise.best()}/></dd></div>
        </dl>
      } else {
        <p role="status">
          if @wanted == 0 {
            "{good.customer} wants no more for that day."
          } else {
            "Your purse can’t pay the deposit for a {good.unit}."
          }
        </p>
      }
      <footer>
        <button type="button" on.click={on.close()}>"Cancel"</button>
        <button class="primary" disabled={@promise is none}>"Promise"</button>
      </footer>
    </form>
  </Dialog>
}

fn safest_day(good: Good) -> Day? {
  session.game.contracts(good).max_by(contract => contract.worst())?.due
}

// As many as the player asks for, or else as many as can be promised.
fn draft(chosen: Contract?, asked: Int) -> Promise? {
  contract = try chosen
  Promise { contract, quantity: asked.clamp(1, try session.game.most_to_promise(contract)) }
}

pub view OpenPromises() {
  live promises = session.game.books.promises

  // A long list scrolls, and may have no button in it, so the Tab key has to stop here.
  <section id="promises" class="panel" aria-label="Open promises" tabindex="0">
    <h2>"Promised"</h2>
    if @promises.is_empty() {
      <p class="muted">"Nothing to anyone."</p>
    } else {
      <ul class="rows">
        for row, index in session.game.books.soonest_first() key row {
          <OpenPromise index={index} promise={@promises[index]}/>
        }
      </ul>
    }
  </section>
}

view OpenPromise(index: Int, promise: Promise) {
  live good = promise.contract.good
  live day = date(promise.contract.due)

  <li>
    <Stock good={@good} quantity={promise.quantity}>
      <small>"{@day}: {words.outlook(promise.worst(), promise.best())}"</small>
      <small>"Deposit {money(promise.deposit())}"</small>
    </Stock>
    if session.game.can_take_back(promise) {
      // The next promise slides under the pointer, so a double click mustn't take that back too.
      <button
        class="small sell"
        aria-label="Take back: {@good.amount(promise.quantity)} for {@day}"
        on.click={if event.click_count <= 1 { session.play(:take_back(index)) }}
      >
        "Take back"
      </button>
    }
  </li>
}
