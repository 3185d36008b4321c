// The decisions that can be made about one book.
import ../game
import ../rules/book { Book }
import ../rules/calendar { closing_month, selling_up_month }
import ../rules/choices {
  CoverPrice, PrintRun, Printing, Publicity, Terms, campaign_months, firm_months, remainder_months,
  remainder_price,
}
import ../rules/costs
import ../rules/firm_sale
import ../rules/house { Refusal }
import ../rules/units { Copies, Month }
import ./format { copies, exact_pounds, month_name, pounds, short_month }
import ./move_button { MoveButton }

pub view Desk(id: Int, book: Book) {
  <section class="panel desk" id="desk" aria-label="Decisions for {book.title()}">
    <h2 class="title">{book.title()}</h2>
    <Press id={id} book={book}/>
    <Promotion id={id} book={book}/>
    <Pricing id={id} book={book}/>
    <FirmSale id={id} book={book}/>
    <Remainders id={id} book={book}/>
    <Pulping id={id} book={book}/>
  </section>
}

view Press(id: Int, book: Book) {
  <div role="group" aria-label="Print">
    <div class="run headings">
      <h3 class="eyebrow">"Print"</h3> <span>"Each"</span> <span>"Cost"</span> <span>
        "Ready by"
      </span>
    </div>
    for run in PrintRun.all {
      printing = Printing { run, ordered_in: game.house.month }
      <MoveButton
        move={:print(id, run)}
        class="run"
        id="print-{run.name}"
        aria-pressed={book.printings.has(printing)}
      >
        <b>{copies(run.copies)}</b>
        <span>{exact_pounds(run.unit_cost)}</span>
        <span>{pounds(run.cost())}</span>
        if printing.due() + 1 < closing_month {
          <span>"end {short_month(printing.due())}"</span>
        } else {
          <span class="danger">"too late"</span>
        }
      </MoveButton>
    }
  </div>
}

view Promotion(id: Int, book: Book) {
  <div role="group" aria-label="Publicity">
    <h3 class="eyebrow">"Publicity"</h3>
    <div class="options">
      for publicity in Publicity.all {
        <MoveButton
          move={:promote(id, publicity)}
          id="promote-{publicity.name}"
          aria-pressed={book.campaign?.publicity == publicity}
        >
          <b>{publicity.label}</b>
          <small>"+{publicity.boost}% · {pounds(publicity.cost)}"</small>
        </MoveButton>
      }
    </div>
    <p id="campaign">
      match book.campaign {
        none => "Brings that many more readers for {campaign_months} months."
        some(_) if book.published_in is none => "It starts when the book goes on sale."
        some(
          campaign
        ) => "It runs to the end of {month_name(game.house.month + campaign.months_left - 1)}."
      }
    </p>
  </div>
}

view Pricing(id: Int, book: Book) {
  <div role="group" aria-label="Cover price">
    <h3 class="eyebrow">"Cover price"</h3>
    <div class="options">
      for price in CoverPrice.all {
        <button
          id="price-{price.name}"
          aria-pressed={book.cover_price == price}
          on.click={if book.cover_price != price { game.play(:reprice(id, price)) }}
        >
          <b>{pounds(price.pence)}</b>
          <small>{describe_pull(price.pull)}</small>
        </button>
      }
    </div>
    <p>
      "Shops pay 50–65% of it on sale or return, and a return refunds what they paid."
      if game.house.price_rule is :on_the_copy {
        " A new price reaches readers only as the older copies go."
      }
    </p>
  </div>
}

fn describe_pull(percent: Int) -> Text {
  if percent == 100 { return "usual" }
  "{if percent > 100 { "+" } else { "−" }}{(percent - 100).abs()}% readers"
}

view FirmSale(id: Int, book: Book) {
  <div role="group" aria-label="Firm sale" class="ruled">
    <div class="beside">
      <h3 class="eyebrow">"Firm sale"</h3>
      <MoveButton
        move={:sell_firm(id)}
        class="small"
        aria-pressed={book.terms(game.house.month) is :firm}
      >
        "Sell firm"
      </MoveButton>
    </div>
    <p id="firm-sale">{describe_firm_sale(firm_sale.state(book, game.house.month))}</p>
  </div>
}

fn describe_firm_sale(state: firm_sale.State) -> Text {
  deal = "order only what they need and can't return it, for {Terms.firm.extra_discount} more points of discount."
  offer = "shops {deal} It's free, but can't be stopped."
  match state {
    :on_offer(some(last)) => "Until the end of {month_name(last)}, {offer}"
    :on_offer(none) => "For {firm_months} months from its first orders, {offer}"
    :waiting(some(last)) =>
      "It starts with the first orders, and ends with {month_name(last)}. Shops {deal}"
    :waiting(none) => "It runs {firm_months} months from the first orders, but not past June of year 5. Shops {deal}"
    :running(last) => "It ends with {month_name(last)}. Shops {deal}"
    :too_late => "Firm sale ends with June, before this book's first orders."
    :selling_up => Refusal.selling_up.reason
  }
}

view Remainders(id: Int, book: Book) {
  live stored = book.stock.in_warehouse

  <div role="group" aria-label="Remainders">
    <h3 class="eyebrow">"Remainders"</h3>
    <div class="options pair">
      <Lot id={id} share="half" count={@stored / 2}/>
      <Lot id={id} share="all" count={@stored}/>
    </div>
    <p id="dealer">{describe_dealer(book, game.house.month)}</p>
  </div>
}

view Lot(id: Int, share: Literal, count: Copies) {
  <MoveButton move={:remainder(id, count)} id="remainder-{share}">
    <b>"Remainder {share}"</b>
    <small>"{copies(count)} · {pounds(count * remainder_price)}"</small>
  </MoveButton>
}

fn describe_dealer(book: Book, now: Month) -> Text {
  is_buying = now < selling_up_month
  if book.undercut_until(now) is some(last) {
    again = if is_buying { " Selling more restarts the {remainder_months} months." } else { "" }
    return "The dealer takes a quarter of the readers until the end of {month_name(last)}.{again}"
  }

  if not is_buying { return "The dealer has stopped buying." }
  "A dealer pays {pounds(remainder_price)} a copy at once, but takes a quarter of this book's readers for {remainder_months} months."
}

view Pulping(id: Int, book: Book) {
  live stored = book.stock.in_warehouse

  <div role="group" aria-label="Warehouse">
    <div class="beside">
      <h3 class="eyebrow">"Warehouse"</h3>
      <button class="small" disabled={@stored < 2} on.click={game.play(:pulp(id, @stored / 2))}>
        "Pulp half"
      </button>
      <button class="small" disabled={@stored == 0} on.click={game.play(:pulp(id, @stored))}>
        "Pulp all"
      </button>
    </div>
    <p id="storage">
      if @stored == 0 {
        "It's empty. Storage costs {costs.storage_per_copy}p a copy each month."
      } else {
        "Storing {copies(@stored)} costs {exact_pounds(@stored * costs.storage_per_copy)} a month."
      }
    </p>
  </div>
}
