// One shop: a visit to its shelves, and its account for the chosen book.
import fields
import extra/data_table { column }
import ../game
import ../rules/book { Book }
import ../rules/choices { Terms }
import ../rules/shops { Shop }
import ../rules/visits
import ./buildings { Shopfront }
import ./format { date, exact_pounds, grouped, month_name }
import ./sheet { Sheet }

pub view ShopSheet(shop: Shop, book: Book) {
  <Sheet title={shop.label}>
    <div class="front">
      <Shopfront shop={shop}/>
      <div>
        <p>
          "It has {shop.share}% of the town's trade, and gets {shop.discount}% off the cover price, "
          "or {shop.discount + Terms.firm.extra_discount}% on firm sale. Its best section is "
          <b>{shop.favourite.label}</b> "."
        </p>
        match game.house.visited {
          none => {
            <button class="primary" on.click={game.play(:visit(shop))}>
              "Go in and count the shelves"
            </button>
            <p class="muted">"You have time for one visit a month."</p>
          }
          some(other) if other != shop => <p class="muted">
            "You've used this month's visit on {other.label}."
          </p>
          some(_) => <p class="muted">
            "One shop is only a hint. Its customers have their own tastes."
          </p>
        }
      </div>
    </div>
    if game.house.visited == shop { <Shelves shop={shop}/> }
    <Invoices shop={shop} book={book}/>
  </Sheet>
}

data ShelfRow { title: Text, sold: Int, on_shelf: Int, remark: Text }
ShelfRow is fields.Fields

view Shelves(shop: Shop) {
  live rows = visits.sightings(game.house, shop).map(it => ShelfRow {
    title: it.title,
    sold: it.sold,
    on_shelf: it.on_shelf,
    remark: "“{it.supply.remark}”",
  })

  live columns = [
    column("title", "Book"),
    column("sold", "Sold in {month_name(game.house.month - 1)}"),
    column("on_shelf", "On the shelf"),
    column("remark", "The bookseller says", sortable: false),
  ]
  live table = data_table.table(@rows, row => row.title, @columns)

  <h3>"On the shelves"</h3>
  <data_table.Table table={@table} label="On the shelves" id="shelves"/>
}

data InvoiceRow {
  month: Int,
  is_firm: Bool,
  copies: Int,
  price: Int,
  paid: Int,
  returned: Int,
  refunded: Int,
}

InvoiceRow is fields.Fields

view Invoices(shop: Shop, book: Book) {
  live rows = book.stock.accounts[shop.id()].parcels.map(it => InvoiceRow {
    month: it.sent_in,
    is_firm: it.terms is :firm,
    copies: it.copies,
    price: it.trade_price,
    paid: it.paid,
    returned: it.returned,
    refunded: it.refunded,
  })

  live columns = [
    column("month", "Sent in"),
    column("copies", "Copies"),
    column("price", "Each"),
    column("paid", "Paid"),
    column("returned", "Returned"),
    column("refunded", "Refunded"),
  ]
  live table = data_table.table(@rows, row => "{row.month}", @columns, default_sort: "-month")

  <h3>"Its account for " <i>{book.title()}</i></h3>
  <data_table.Table
    table={@table}
    label="Invoices"
    empty="You haven't sent it any yet."
    id="invoices"
  >
    view cell(row, field) {
      match field {
        "month" => <span>
          {date(row.month)}
          if row.is_firm { " " <span class="badge firm">"Firm"</span> }
        </span>
        "returned" | "refunded" if row.is_firm => "–"
        "price" => "{exact_pounds(row.price)}"
        "paid" => "{exact_pounds(row.paid)}"
        "refunded" => "{exact_pounds(row.refunded)}"
        else => "{grouped(@table.cell_text(row, field))}"
      }
    }
  </data_table.Table>
  if @table.page_count > 1 { <data_table.Footer table={@table}/> }
}
