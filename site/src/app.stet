// A game about how much certainty is worth buying. This file lays out the page.
import icons { Icon }
import widgets/shortcuts
import ./calendar { date }
import ./drawing/paint { Ink, Lettering }
import ./fate
import ./game { Game }
import ./goods { Good }
import ./prophecy { Prophecy }
import ./save { Save }
import ./session
import ./sound
import ./undo { latest_slip }
import ./views/ending { NewYear, Reckoning }
import ./views/help { Help }
import ./views/lane { Lane }
import ./views/ledger { Ledger }
import ./views/notices { Notices }
import ./views/office { Clerk, Storehouse, Takings }
import ./views/promises { OpenPromises }
import ./views/shop { Licence, Shop }
import ./views/tent { Tent }
import ./views/undo_button { UndoButton }
import ./words { money }

// The future leaks out only through a move. No handler or view works out a year's prices for
// itself, or sharpens a copy of the prophecy, or lets time pass in one.
claim never uses fate.prices except [Prophecy.new]
claim never uses Prophecy.sharpen except [Game.play]
claim never uses Prophecy.pass_fortnight except [Game.play]

claim never uses Game.play except [session.play, session.with_answers, Save.replay, latest_slip]

with Lettering = Ink {}

type Popup = help | ledger | new_year

var popup: Popup? = none
var keys = shortcuts.Listener()

fn press(event: KeyEvent) {
  // A key that's held down mustn't run through the year.
  if event.repeat { return }
  shortcut = @keys.press(event, help.commands) else return
  match shortcut {
    :next_market => session.next_market()
    :leave_to_seer => session.leave_to_seer()
    :undo => session.undo()
    :ledger => @popup = :ledger
    :help => @popup = :help
  }
}

view Page() {
  <div class="fair dark" on.keydown={press(event)}>
    <Masthead/>
    <Notices/>
    <main>
      <div class="booth">
        <Tent/>
        if not session.game.is_over() {
          <Shop/>
          <Licence/>
        }
      </div>
      <div class="lanes">
        for good in Good.all { <Lane good={good}/> }
      </div>
      <div class="office">
        if session.game.is_over() {
          <Reckoning/>
          <Takings/>
        } else {
          <div class="controls">
            <NextMarket/>
            <UndoButton/>
          </div>
          <Clerk/>
          <Takings/>
          <Storehouse/>
          if session.game.is_licensed { <OpenPromises/> }
        }
      </div>
    </main>
    if @popup is some(popup) {
      match popup {
        :help => <Help on.close={@popup = none}/>
        :ledger => <Ledger on.close={@popup = none}/>
        :new_year => <NewYear on.close={@popup = none}/>
      }
    }
  </div>
}

view Masthead() {
  <header class="masthead">
    <h1>"Prophecy " <i>"Still Loading"</i></h1>
    <nav>
      <button class="ghost small" on.click={@popup = :help}>"How to play"</button>
      <button class="ghost small" on.click={@popup = :ledger}>"Ledger"</button>
      <button class="ghost small" on.click={@popup = :new_year}>"New year"</button>
      <button
        class="ghost small icon"
        aria-label={if sound.is_on { "Mute" } else { "Unmute" }}
        on.click={sound.toggle()}
      >
        <Icon name={if sound.is_on { icons.volume_2 } else { icons.volume_x }}/>
      </button>
    </nav>
    <dl>
      <div>
        <dt>"Market {session.game.today() + 1} of {calendar.day_count}"</dt>
        <dd id="date">"{date(session.game.today())} {session.year}"</dd>
        if session.has_hindsight { <dd id="hindsight">"with hindsight"</dd> }
      </div>
      <div><dt>"Purse"</dt><dd id="purse">{money(session.game.books.purse)}</dd></div>
    </dl>
  </header>
}

// The button stays dim while there are details to spend, since they don't carry over. A market
// can't be had back, so a double click or a held key counts once.
view NextMarket() {
  <button
    class="next"
    class.primary={not session.has_open_question}
    aria-label="Next market"
    aria-describedby="next-note"
    on.click={if event.click_count <= 1 { session.next_market() }}
    on.keydown.enter={if event.repeat { event.prevent_default() }}
  >
    "Next market →"
    <small id="next-note">
      if session.has_open_question {
        "{session.free_details.with_noun("unused detail", "unused details")} will be lost"
      } else {
        "A fortnight passes"
      }
    </small>
  </button>
}
