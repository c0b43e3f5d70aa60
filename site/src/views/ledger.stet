// Every trade of the year, and every promise that was kept.
import fields
import extra/data_table
import widgets/dialog { Dialog }
import ../books { Books }
import ../calendar { Day, date }
import ../lot { Sale, Trader }
import ../promise { Delivery }
import ../session
import ./parts { Profit }

data Entry {
  number: Int,
  goods: Text,
  bought: Day,
  sold: Day,
  paid: Int,
  fetched: Int,
  storage: Int,
  trader: Text,
  profit: Int,
}

Entry is fields.Fields

fn entry(number: Int, sale: Sale) -> Entry {
  deal = sale.lot.deal
  Entry {
    number,
    goods: deal.good.amount(sale.lot.quantity),
    bought: deal.bought,
    sold: sale.day,
    paid: deal.price,
    fetched: sale.price,
    storage: sale.lot.quantity * (deal.unit_cost(sale.day) - deal.price),
    trader: name_of(sale.trader()),
    profit: sale.profit(),
  }
}

// A promise's goods are bought and sold on the same day.
fn promise_entry(number: Int, kept: Delivery) -> Entry {
  contract = kept.promise.contract
  Entry {
    number,
    goods: "Promise of {contract.good.amount(kept.promise.quantity)}",
    bought: contract.due,
    sold: contract.due,
    paid: kept.price,
    fetched: contract.good.pays,
    storage: 0,
    trader: name_of(kept.promise.maker),
    profit: kept.profit(),
  }
}

fn name_of(trader: Trader) -> Text {
  if trader == :clerk { "Clerk" } else { "You" }
}

fn newest_first(books: Books) -> List<Entry> {
  (trades, kept) = (books.trades(), books.deliveries)
  sales = List.filled_by(trades.size, i => entry(i, trades[i]))
  promises = List.filled_by(kept.size, i => promise_entry(trades.size + i, kept[i]))
  (sales + promises).sorted_by(row => row.sold).reversed()
}

pub view Ledger(on.close) {
  live entries = newest_first(session.game.books)
  live columns = [
    data_table.column("goods", "Goods", sortable: false),
    data_table.column("bought", "Bought"),
    data_table.column("sold", "Sold"),
    data_table.column("storage", "Storage", numeric: true),
    data_table.column("trader", "By"),
    data_table.column("profit", "Profit", numeric: true),
  ]
  live table = data_table.table(@entries, row => "{row.number}", @columns)

  <Dialog class="ledger" aria-label="The ledger" on.close={on.close()}>
    <header class="row">
      <h2>"The ledger"</h2>
      <button class="end" on.click={on.close()}>"Close"</button>
    </header>
    <data_table.Table table={@table} label="Trades" empty="Nothing has been sold yet.">
      view cell(row, field) {
        match field {
          "bought" => "{date(row.bought)} at {row.paid}p"
          "sold" => "{date(row.sold)} at {row.fetched}p"
          "storage" => "{row.storage}p"
          "profit" => <Profit pennies={row.profit}/>
          else => "{@table.cell_text(row, field)}"
        }
      }
    </data_table.Table>
    <data_table.Footer table={@table}/>
  </Dialog>
}
