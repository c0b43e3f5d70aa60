// Improvements for the ball.
import ../ball { Power }
import ../session
import ../words { money }

table title(power: Power) -> Str {
  :speed => "A faster ball"
  :reach => "A longer reach"
}

table measure(power: Power) -> Str {
  :speed => "details a fortnight"
  :reach => "markets ahead"
}

pub view Shop() {
  <section id="shop" class="panel">
    <h2>"The glassblower"</h2>
    <p class="muted">"Paid from profits. You can spare {money(session.game.books.spare())}."</p>
    <ul class="rows">
      for power in Power.all { <Offer power={power}/> }
    </ul>
  </section>
}

view Offer(power: Power) {
  live amount = session.game.ball.amount(power)

  <li>
    if session.game.grade_on_offer(power) is some(grade) {
      <div>{title(power)}<small>"{@amount} → {grade.amount} {measure(power)}"</small></div>
      // A double click mustn't buy the next grade too.
      <button
        class="small price"
        aria-label="{title(power)} for {money(grade.cost)}"
        aria-disabled={grade.cost > session.game.books.spare()}
        on.click={if event.click_count <= 1 { session.play(:improve(power)) }}
      >
        {money(grade.cost)}
      </button>
    } else {
      <div>{title(power)}<small>"{@amount} {measure(power)}"</small></div>
      <span class="muted">
        if session.game.ball.next_grade(power) is none { "Sold out" } else { "No further to see" }
      </span>
    }
  </li>
}
