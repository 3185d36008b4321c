// Every book at a glance, for when the list has grown too long to look through one by one.
import fields
import extra/data_table { column }
import ../game
import ../rules/book { Book }
import ../rules/costs
import ../rules/knowledge
import ../rules/units { Month }
import ../screen
import ./format { exact_pounds, grouped, month_name, pounds }

data Row {
  id: Int,
  title: Text,
  is_backlist: Bool,
  is_firm: Bool,
  ordered: Int,
  coming_back: Int,
  in_warehouse: Int,
  lasts: Int?,
  at_printer: Int,
  takings: Int,
}

Row is fields.Fields

fn Row.of(id: Int, book: Book, now: Month) -> Row {
  Row {
    id,
    title: book.title(),
    is_backlist: costs.is_backlist(book, now),
    is_firm: book.terms(now) is :firm,
    ordered: book.last_month().ordered,
    coming_back: book.last_month().sent_back,
    in_warehouse: book.stock.in_warehouse,
    lasts: book.months_of_stock(),
    at_printer: book.at_printer(now).sum(printing => printing.run.copies),
    takings: book.net_takings(),
  }
}

fn how_long(months: Int?) -> Text {
  match months {
    none => "–"
    some(count) if count >= 24 => "years"
    some(count) => count.with_noun("month", "months")
  }
}

pub view StockList() {
  live rows =
    List.filled_by(game.house.books.size, id => Row.of(id, game.house.books[id], game.house.month))
  live columns = [
    column("title", "Book"),
    column("ordered", "Ordered in {month_name(game.house.month - 1)}"),
    column("coming_back", "Coming back"),
    column("in_warehouse", "In the warehouse"),
    column("lasts", "Enough for"),
    column("at_printer", "At the printer"),
    column("takings", "Taken, less refunds"),
  ]
  live table = data_table.table(@rows, row => row.title, @columns)
  live most = knowledge.most_to_refund_in_all(game.house)

  fn show_book(id: Int) {
    screen.choose(id)
    Window.focus("book-title")
  }

  <section id="stock-list">
    <h2 class="eyebrow">"The whole list"</h2>
    <p id="asking-back-in-all">
      if @most == 0 {
        "Nothing can be asked back on any book."
      } else {
        "In all, shops could still ask back up to " <b>{exact_pounds(@most)}</b> "."
      }
    </p>
    <data_table.Table table={@table} label="The whole list" cards={false} class="pin-first">
      view cell(row, field) {
        match field {
          "title" => {
            <button class="link" on.click={show_book(row.id)}>{row.title}</button>
            if row.is_backlist { <span class="badge success wide-only">"Backlist"</span> }
            if row.is_firm { <span class="badge firm">"Firm"</span> }
          }
          "lasts" => "{how_long(row.lasts)}"
          "takings" => "{pounds(row.takings)}"
          else => "{grouped(@table.cell_text(row, field))}"
        }
      }
    </data_table.Table>
  </section>
}
