// The reckoning at the end of a year, and starting another.
import widgets/dialog { Dialog }
import ../books { opening_purse }
import ../calendar { Year }
import ../records { is_record_at_stake }
import ../session
import ../words { gain, money }
import ./parts { Profit }

table Rank    | title: Str                | purse: Int {
  sweeper     | "Sweeper of Tents"        | 0
  peddler     | "Hopeful Peddler"         | 1000
  stallholder | "Respectable Stallholder" | 5000
  merchant    | "Uncanny Merchant"        | 10_000
  baron       | "Onion Baron"             | 14_000
  owner       | "Owner of Tomorrow"       | 17_000
  contractor  | "Owner of Next Week"      | 23_000
}

fn rank_for(purse: Int) -> Rank {
  Rank.all.last_where(rank => rank.purse <= purse) else panic("a purse is never negative")
}

pub view Reckoning() {
  live accounts = session.game.books

  <section id="reckoning" class="panel" tabindex="-1" autofocus>
    <p class="muted">"You end {session.year} as the fair’s"</p>
    <h2>{rank_for(@accounts.purse).title}</h2>
    <ul class="rows">
      <li>"Opening purse" <b>{money(opening_purse)}</b></li>
      <li>"Your clerk’s sure things" <Profit pennies={@accounts.profit_by(:clerk)}/></li>
      <li>"Your own trades" <Profit pennies={@accounts.profit_by(:player)}/></li>
      <li>"Spent on certainty" <b>{gain(-@accounts.invested)}</b></li>
      <li class="total">"Fortune" <b>{money(@accounts.purse)}</b></li>
    </ul>
    <p id="record" class="muted">
      if Rank.all.first_where(rank => rank.purse > @accounts.purse) is some(next) {
        "{next.title} takes {money(next.purse)}. "
      }
      if session.records_with_this_game.by_year.get(session.year) is some(record) {
        "Your record for {session.year} is {money(record)}. "
      }
      if session.records_with_this_game.best_with_hindsight.get(session.year) is some(best) {
        "Your best for {session.year} with hindsight is {money(best)}."
      }
    </p>
    <button class="primary" on.click={session.start(following_year())}>
      "On to {following_year()}"
    </button>
    <button on.click={session.start(session.year)}>"Play {session.year} again"</button>
  </section>
}

fn following_year() -> Year { Year.of(session.year + 1) else 1 }

pub view NewYear(on.close) {
  var year: Year? = following_year()

  fn start() {
    chosen = @year else return
    if session.start(chosen) { on.close() }
  }

  <Dialog aria-label="Start a new year" on.close={on.close()}>
    <form on.submit={start()}>
      <h2>"Start a new year"</h2>
      <label>
        "Year"
        <input inputmode="numeric" value={edit @year}/>
      </label>
      <div class="stack" aria-live="polite">
        <p class="muted">
          "A year has the same prices for everyone, so you can challenge a friend to it."
          if not session.game.is_over() { " Starting one gives up your game of {session.year}." }
        </p>
        if is_record_at_stake(session.game, session.has_hindsight) {
          <p class="alert warning">
            "This is your only first try at {session.year}. Give it up, and that year will have no record."
          </p>
        }
        if @year is some(year) and session.records_with_this_game.has_seen(year) {
          <p class="alert warning">
            "You've seen some of this year's prices, so it won't count for the record."
          </p>
        }
      </div>
      <footer>
        <button type="button" on.click={on.close()}>"Cancel"</button>
        <button class="primary" disabled={@year is none}>"Start"</button>
      </footer>
    </form>
  </Dialog>
}
