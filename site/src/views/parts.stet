// Small pieces that several views share.
import ../goods { Good }
import ../words { gain }

pub view Stock(good: Good, quantity: Int, children: view()) {
  <div class="stock {good.name}">
    <span>{good.amount(quantity)}</span>
    children()
  </div>
}

pub view Profit(pennies: Int) {
  <b class.sure={pennies > 0} class.loss={pennies < 0}>{gain(pennies)}</b>
}
