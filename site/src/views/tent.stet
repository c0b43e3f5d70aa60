// The seer, what she says, and the details that her ball has left.
import browser
import ../calendar { date }
import ../drawing/paint
import ../drawing/scene { Vision }
import ../seer { Question }
import ../session

pub view Tent() {
  <section class="tent panel" aria-label="The seer">
    <canvas
      role="img"
      aria-label="A seer and her crystal ball"
      on.mount={await animate(element)}
    ></canvas>
    <p id="speech" role="status"><Speech/></p>
    if not session.game.is_over() { <Trickle/> }
  </section>
}

view Speech() {
  if session.answer is some(answer) {
    "{wording(answer.question, answer.middle)} "
    <b>
      if answer.is_yes { "Yes!" } else { "No." }
    </b>
    " I see {session.game.prophecy.band(answer.question.good, answer.question.day).text()}."
  } else if session.waiting.first() is some(question) {
    "{wording(question, session.game.prophecy.band(question.good, question.day).middle())} Loading…"
  } else {
    {seer.small_talk(session.game)}
  }
}

fn wording(question: Question, middle: Int) -> Text {
  "Will {question.good.name} fetch over {middle}p on {date(question.day)}?"
}

view Trickle() {
  <div class="trickle">
    <div class="pips" aria-hidden="true">
      for pip in 0..session.game.ball.amount(:speed) {
        <i
          class.free={pip < session.free_details}
          class.loading={session.free_details <= pip < session.game.details_left}
        ></i>
      }
    </div>
    <span id="details">"{session.free_details.with_noun("detail", "details")} left"</span>
    <button
      class="small"
      aria-disabled={not session.has_open_question}
      on.click={session.leave_to_seer()}
    >
      "Let her choose"
    </button>
  </div>
}

fn vision(milliseconds: F64) -> Vision? {
  is_loading = not session.waiting.is_empty()
  progress = min(milliseconds / F64(session.loading_time.ms()), 1.0)

  // An answer lingers for the first half of the next detail's loading.
  answer = if is_loading and progress > 0.5 { none } else { session.answer }
  question = answer?.question else try session.waiting.first()
  Vision {
    good: question.good,
    pixels: (6.0 * F64(question.sharpness(session.game)).sqrt()).to_int_clamped(6, 96),
    progress: if is_loading { progress } else { none },
    word: answer.map(said => if said.is_yes { "YES" } else { "NO" }) else "",
  }
}

fn animate(canvas: HTMLCanvasElement) {
  scratch = document.create_element("canvas")
  var beat = session.beat, beat_began = 0.0
  loop {
    now = await Window.next_frame()
    if beat != session.beat {
      beat = session.beat
      beat_began = now
    }

    sheet = paint.fresh_sheet(canvas, now) else continue
    scene.draw(sheet, vision(now - beat_began), scratch, is_year_over: session.game.is_over())
  }
}
