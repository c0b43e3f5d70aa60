// One good's chart, with a button over each band.
import browser
import ../calendar { date }
import ../drawing/chart { Chart }
import ../drawing/glide { is_same_game }
import ../drawing/paint
import ../drawing/timeline { Timeline }
import ../drawing/wares
import ../goods { Good }
import ../lot { Deal }
import ../seer { Question }
import ../session
import ../verdict { Verdict }
import ../words { band_label, gain, money }
import ./trade { TradeButton }

pub view Lane(good: Good) {
  live timeline = Timeline(session.game.today(), session.game.ball.amount(:reach))

  <section class="lane {good.name}" aria-label={good.label}>
    <header class.licensed={session.game.is_licensed}>
      <canvas class="ware" aria-hidden="true" on.mount={draw_ware(element, good)}></canvas>
      <h2>{good.label}</h2>
      <p class="terms">
        <b>{money(session.game.prophecy.price_today(good))}</b>
        " a {good.unit} · storage {money(good.storage)} a fortnight"
        if session.game.is_licensed {
          <span class="customer">"{good.customer} pays {money(good.pays)}"</span>
        }
      </p>
      if not session.game.is_over() {
        <TradeButton trade={:buying} good={good}/>
        if session.game.is_licensed { <TradeButton trade={:promising} good={good}/> }
      }
    </header>
    <div class="plot">
      <canvas
        role="img"
        aria-label={history(good)}
        on.mount={await animate(element, good)}
      ></canvas>
      <div
        class="days"
        style.left="{@timeline.future() * 100.0}%"
        style.--top-margin="{chart.top_margin}px"
        style.--bottom-margin="{chart.bottom_margin}px"
      >
        for deal in session.game.deals(good) key deal.due { <BandButton deal={deal}/> }
        for day in session.game.horizon() + 1..=@timeline.last_shown {
          <div class="day unseen"><em>"out of reach"</em><span class="when">{date(day)}</span></div>
        }
      </div>
    </div>
  </section>
}

view BandButton(deal: Deal) {
  live question = Question { good: deal.good, day: deal.due }
  live loading = session.waiting.count(other => other == @question)
  live buying = Verdict.of_deal(deal)
  live promising = Verdict.of_contract_on_offer(session.game, deal.good, deal.due)

  <button
    class="plain day"
    aria-label="Sharpen {deal.good.name} on {date(deal.due)}"
    aria-description="{deal.band.text()}, {band_label(@buying, @promising)}"
    aria-disabled={not session.can_ask(@question)}
    class.inviting={deal.bought == 0}
    class.loading={@loading > 0}
    on.click={session.ask(@question)}
  >
    if @promising == :sure { <span class="pledge">"sure promise"</span> }
    if @loading > 0 {
      <span class="queued">{"?".repeat(@loading)}</span>
    } else if session.can_ask(@question) {
      <span class="hint">"Over {deal.band.middle()}p?"</span>
    }
    <span class="when">
      <span>{date(deal.due)}</span>
      if @buying == :sure { <b class="sure">{gain(deal.worst())}</b> }
    </span>
  </button>
}

fn history(good: Good) -> Text {
  prices = List.filled_by(calendar.day_count, day => session.game.prophecy.price_on(good, day))
  "Prices of {good.name} so far: {prices.filter_map(price => money(try price)).join(", ")}"
}

fn draw_ware(canvas: HTMLCanvasElement, good: Good) {
  if paint.fresh_sheet(canvas, 0.0) is some(sheet) { wares.draw(sheet, good) }
}

fn animate(canvas: HTMLCanvasElement, good: Good) {
  var shapes = chart.shapes(session.game, good)
  var last_frame = 0.0, shown = copy session.current_save
  loop {
    now = await Window.next_frame()
    sheet = paint.fresh_sheet(canvas, now) else continue

    // Bands don't glide over from another game, even one of the same year.
    share = if sheet.is_still or not is_same_game(session.current_save, shown) {
      1.0
    } else {
      1.0 - ((last_frame - now) / 90.0).exp()
    }

    last_frame = now
    shown = copy session.current_save
    for day, goal in chart.shapes(session.game, good) { shapes[day].approach(goal, share) }
    Chart { sheet, game: session.game, good, shapes }.draw()
  }
}
