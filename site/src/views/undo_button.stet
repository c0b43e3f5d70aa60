// The button that reverses the latest slip.
import ../session
import ../undo { Slip }

// There's no redo, so a double click or a held key counts once.
pub view UndoButton() {
  <button
    id="undo"
    aria-disabled={session.slip?.undone is none}
    aria-keyshortcuts="u"
    on.click={if event.click_count <= 1 { session.undo() }}
    on.keydown.enter={if event.repeat { event.prevent_default() }}
  >
    match session.slip {
      some(slip) if slip.undone is not none => "Undo: {name(slip)}"
      some(slip) => {
        "Undo " <small>{obstacle(slip)}</small>
      }
      none => {
        "Undo " <small>"Nothing to undo at this market"</small>
      }
    }
  </button>
}

fn name(slip: Slip) -> Text {
  books = slip.before.books
  match slip.move {
    :buy(good, _, quantity) => "buying {good.amount(quantity)}"
    :sell(index) => "selling {books.lots[index].deal.good.amount(books.lots[index].quantity)}"
    :promise(good, _, quantity) => "promising {good.amount(quantity)}"
    :take_back(index) => {
      promise = books.promises[index]
      "taking back {promise.contract.good.amount(promise.quantity)}"
    }
    :improve(:speed) => "a faster ball"
    :improve(:reach) => "a longer reach"
    :buy_licence => "the licence"
    :ask(_, _) | :instruct(_) | :next_market => panic("that move is no slip")
  }
}

fn obstacle(slip: Slip) -> Str {
  match slip.move {
    :improve(:speed) => "You’ve already used the faster ball"
    :improve(:reach) => "You’ve already used the longer reach"
    else => panic("a detail needs nothing but the ball")
  }
}
