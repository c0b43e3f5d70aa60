// What profits can buy: improvements for the ball, and a licence.
import ../ball { Power }
import ../promise { licence_cost }
import ../session
import ../words { money }

table title(power: Power) -> Str {
  :speed => "A faster ball"
  :reach => "A longer reach"
}

table measure(power: Power) -> Str {
  :speed => "details a fortnight"
  :reach => "markets ahead"
}

pub view Shop() {
  <section id="shop" class="panel">
    <h2>"The glassblower"</h2>
    <p class="muted">"Paid from profits. You can spare {money(session.game.books.spare())}."</p>
    <ul class="rows">
      for power in Power.all { <Offer power={power}/> }
    </ul>
  </section>
}

view Offer(power: Power) {
  live amount = session.game.ball.amount(power)

  <li>
    if session.game.grade_on_offer(power) is some(grade) {
      <div>{title(power)}<small>"{@amount} → {grade.amount} {measure(power)}"</small></div>
      // A double click mustn't buy the next grade too.
      <button
        class="small price"
        aria-label="{title(power)} for {money(grade.cost)}"
        aria-disabled={grade.cost > session.game.books.spare()}
        on.click={if event.click_count <= 1 { session.play(:improve(power)) }}
      >
        {money(grade.cost)}
      </button>
    } else {
      <div>{title(power)}<small>"{@amount} {measure(power)}"</small></div>
      <span class="muted">
        if session.game.ball.next_grade(power) is none { "Sold out" } else { "No further to see" }
      </span>
    }
  </li>
}

pub view Licence() {
  <section id="licence" class="panel" tabindex="-1">
    <h2>"The guildhall"</h2>
    <ul class="rows">
      <li>
        <div>"A contractor’s licence"<small>"Promise now, buy on the day"</small></div>
        if session.game.is_licensed {
          <span class="muted">"Yours"</span>
        } else {
          <button
            class="small price"
            aria-label="A contractor’s licence for {money(licence_cost)}"
            aria-disabled={not session.game.can_buy_licence()}
            on.click={session.play(:buy_licence)}
          >
            {money(licence_cost)}
          </button>
        }
      </li>
    </ul>
  </section>
}
