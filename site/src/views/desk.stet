// The decisions that can be made about one book.
import ../game
import ../rules/book { Book }
import ../rules/calendar { closing_month }
import ../rules/choices { CoverPrice, PrintRun, Printing, Publicity, campaign_months }
import ../rules/costs
import ./format { copies, exact_pounds, month_name, pounds, short_month }
import ./move_button { MoveButton }

pub view Desk(id: Int, book: Book) {
  <section class="panel desk" id="desk" aria-label="Decisions for {book.title()}">
    <h2 class="title">{book.title()}</h2>
    <Press id={id} book={book}/>
    <Promotion id={id} book={book}/>
    <Pricing id={id} book={book}/>
    <Pulping id={id} book={book}/>
  </section>
}

view Press(id: Int, book: Book) {
  <div role="group" aria-label="Print">
    <div class="run headings">
      <h3 class="eyebrow">"Print"</h3> <span>"Each"</span> <span>"Cost"</span> <span>
        "Ready by"
      </span>
    </div>
    for run in PrintRun.all {
      printing = Printing { run, ordered_in: game.house.month }
      <MoveButton
        move={:print(id, run)}
        class="run"
        id="print-{run.name}"
        aria-pressed={book.printings.has(printing)}
      >
        <b>{copies(run.copies)}</b>
        <span>{exact_pounds(run.unit_cost)}</span>
        <span>{pounds(run.cost())}</span>
        if printing.due() + 1 < closing_month {
          <span>"end {short_month(printing.due())}"</span>
        } else {
          <span class="danger">"too late"</span>
        }
      </MoveButton>
    }
  </div>
}

view Promotion(id: Int, book: Book) {
  <div role="group" aria-label="Publicity">
    <h3 class="eyebrow">"Publicity"</h3>
    <div class="options">
      for publicity in Publicity.all {
        <MoveButton
          move={:promote(id, publicity)}
          id="promote-{publicity.name}"
          aria-pressed={book.campaign?.publicity == publicity}
        >
          <b>{publicity.label}</b>
          <small>"+{publicity.boost}% · {pounds(publicity.cost)}"</small>
        </MoveButton>
      }
    </div>
    <p id="campaign">
      match book.campaign {
        none => "Brings that many more readers for {campaign_months} months."
        some(_) if book.published_in is none => "It starts when the book goes on sale."
        some(
          campaign
        ) => "It runs to the end of {month_name(game.house.month + campaign.months_left - 1)}."
      }
    </p>
  </div>
}

view Pricing(id: Int, book: Book) {
  <div role="group" aria-label="Cover price">
    <h3 class="eyebrow">"Cover price"</h3>
    <div class="options">
      for price in CoverPrice.all {
        <button
          id="price-{price.name}"
          aria-pressed={book.price == price}
          on.click={if book.price != price { game.play(:reprice(id, price)) }}
        >
          <b>{pounds(price.pence)}</b>
          <small>{describe_pull(price.pull)}</small>
        </button>
      }
    </div>
    <p>
      "Shops pay 50–65% of it, and a return refunds whatever they paid at the time."
      if game.house.price_rule is :on_the_copy {
        " A new price reaches readers only as the older copies go."
      }
    </p>
  </div>
}

fn describe_pull(percent: Int) -> Text {
  if percent == 100 { return "usual" }
  "{if percent > 100 { "+" } else { "−" }}{(percent - 100).abs()}% readers"
}

view Pulping(id: Int, book: Book) {
  live stored = book.stock.in_warehouse

  <div role="group" aria-label="Warehouse">
    <div class="pulping">
      <h3 class="eyebrow">"Warehouse"</h3>
      <button class="small" disabled={@stored < 2} on.click={game.play(:pulp(id, @stored / 2))}>
        "Pulp half"
      </button>
      <button class="small" disabled={@stored == 0} on.click={game.play(:pulp(id, @stored))}>
        "Pulp all"
      </button>
    </div>
    <p id="storage">
      if @stored == 0 {
        "It's empty. Storage costs {costs.storage_per_copy}p a copy each month."
      } else {
        "Storing {copies(@stored)} costs {exact_pounds(@stored * costs.storage_per_copy)} a month."
      }
    </p>
  </div>
}
