// How to play, and the keys.
import widgets/dialog { Dialog }
import widgets/shortcuts { Command }
import ../promise { licence_cost }
import ../words { money }

pub type Shortcut = next_market | leave_to_seer | undo | ledger | help

pub const commands: List<Command<Shortcut>> = [
  Command { id: :next_market, label: "Go to the next market", keys: "n" },
  Command { id: :leave_to_seer, label: "Let the seer choose", keys: "s" },
  Command { id: :undo, label: "Undo a slip", keys: "u" },
  Command { id: :ledger, label: "Open the ledger", keys: "l" },
  Command { id: :help, label: "Open this page", keys: "?" },
]

pub view Help(on.close) {
  <Dialog class="help" aria-label="The rules" on.close={on.close()}>
    <header class="row">
      <h2>"How to profit from prophecy"</h2>
      <button class="end" on.click={on.close()}>"Close"</button>
    </header>
    <p>"The year’s prices are already fixed. Finish it with the fattest purse that you can."</p>
    <ol>
      <li>
        <b>"Ask. "</b>
        "The true price is always inside its band. Pick a band to spend one yes-or-no detail and halve it. "
        "You get only a few each fortnight."
      </li>
      <li>
        <b>"Clear the dashed line. "</b>
        "It’s today’s price plus storage. When a whole band is above it, the band’s floor turns green. "
        "The least that each unit will make is shown under Buy…, and by its date if there’s room."
      </li>
      <li>
        <b>"Go to the next market. "</b>
        "As you leave, your clerk spends your purse on sure profits, with the best return first. "
        "Stock is sold on the day that it was bought for."
      </li>
      <li>
        <b>"Gamble, if you like. "</b>
        "You can buy without a guarantee, and sell early for the day’s price and a refund of unused storage."
      </li>
      <li>
        <b>"Improve the ball. "</b>
        "Speed gives more details, and reach gives more markets to stock up at. Neither can be sold back later."
      </li>
      <li>
        <b>"Make a “No” pay. "</b>
        "With a contractor’s licence, for {money(licence_cost)}, you can promise goods now and buy them on the day. "
        "The customer pays a fixed price, which is the solid line, and wants only so many for any one day. "
        "A whole band below that line is a sure promise, and your clerk makes those as you leave."
      </li>
      <li>
        <b>"Promise on a hunch. "</b>
        "Under Promise…, you put down a deposit of the most that you could lose. "
        "Some returns whenever a detail lowers the band’s top, and the rest on the day, with the profit or less the loss. "
        "You can take a promise back until you leave the market, and then it’s binding."
      </li>
      <li>
        <b>"Undo a slip. "</b>
        "Until you leave the market, Undo or the key U reverses your purchases, sales and promises for nothing, the latest first. "
        "A detail stays spent, so an improvement can’t be undone once you’ve used it to see more."
      </li>
    </ol>
    <shortcuts.Sheet commands={commands} class="wide-only"/>
  </Dialog>
}
