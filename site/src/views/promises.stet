// The promises that are still open.
import ../calendar { date }
import ../promise { Promise }
import ../session
import ../words { money }
import ./parts { Stock }

pub view OpenPromises() {
  live promises = session.game.books.promises

  // A long list scrolls, and may have no button in it, so the Tab key has to stop here.
  <section id="promises" class="panel" aria-label="Open promises" tabindex="0">
    <h2>"Promised"</h2>
    if @promises.is_empty() {
      <p class="muted">"Nothing to anyone."</p>
    } else {
      <ul class="rows">
        for row, index in session.game.books.soonest_first() key row {
          <OpenPromise index={index} promise={@promises[index]}/>
        }
      </ul>
    }
  </section>
}

view OpenPromise(index: Int, promise: Promise) {
  live good = promise.contract.good
  live day = date(promise.contract.due)

  <li>
    <Stock good={@good} quantity={promise.quantity}>
      <small>"{@day}: {words.outlook(promise.worst(), promise.best())}"</small>
      <small>"Deposit {money(promise.deposit())}"</small>
    </Stock>
    if session.game.can_take_back(promise) {
      // The next promise slides under the pointer, so a double click mustn't take that back too.
      <button
        class="small sell"
        aria-label="Take back: {@good.amount(promise.quantity)} for {@day}"
        on.click={if event.click_count <= 1 { session.play(:take_back(index)) }}
      >
        "Take back"
      </button>
    }
  </li>
}
