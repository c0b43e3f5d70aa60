// A game about how much certainty is worth buying. This file lays out the page.
import ./calendar { date }
import ./goods { Good }
import ./session
import ./views/lane { Lane }
import ./views/tent { Tent }
import ./words { money }

view Page() {
  <div class="fair dark">
    <Masthead/>
    <main>
      <div class="booth"><Tent/></div>
      <div class="lanes">
        for good in Good.all { <Lane good={good}/> }
      </div>
      <div class="office">
        <button class="primary" on.click={session.next_market()}>"Next market"</button>
      </div>
    </main>
  </div>
}

view Masthead() {
  <header class="masthead">
    <h1>"Prophecy " <i>"Still Loading"</i></h1>
    <dl>
      <div>
        <dt>"Market {session.game.today() + 1} of {calendar.day_count}"</dt>
        <dd id="date">"{date(session.game.today())} {session.year}"</dd>
      </div>
      <div><dt>"Purse"</dt><dd id="purse">{money(session.game.books.purse)}</dd></div>
    </dl>
  </header>
}
