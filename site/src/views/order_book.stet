// The chosen book's recent trade, and where its copies have got to.
import ../game
import ../rules/book { Book }
import ../rules/knowledge
import ./chart { Chart }
import ./format { copies, exact_pounds }

// The chart leaves room on the right for the slowest printing.
const months_ahead = 5
const most_months = 24

pub view OrderBook(book: Book) {
  live now = game.house.month
  live launch = book.published_in else @now

  // Once the game is over, the chart shows the book's whole life.
  live until = if game.house.is_over() { @now } else { @now + months_ahead }
  live from = if game.house.is_over() { @launch } else { max(@launch, @until - most_months) }

  <section class="panel" id="order-book" aria-label="Orders by month">
    if book.history.is_empty() {
      <p class="empty">
        "The shops will start ordering when the first copies come from the printer."
      </p>
    } else {
      <Chart
        history={knowledge.known_months(game.house, book)}
        from={@from}
        until={max(@from + 12, @until)}
        coming={book.at_printer(@now).filter(it => it.due() < @until)}
      />
      <Copies book={book}/>
      <AskingBack book={book}/>
    }
  </section>
}

view Copies(book: Book) {
  live known = knowledge.known_copies(game.house, book)
  live places = [
    ("in the warehouse", @known.in_warehouse),
    ("in transit", @known.in_transit),
    ("in shops or sold", @known.in_shops_or_sold),
    ("known to be sold", @known.sold),
    ("remaindered", @known.remaindered),
    ("pulped", @known.pulped),
  ]

  <div class="strip" aria-hidden="true">
    for i, (_, count) in @places key i { <i class="place-{i}" style.flex-grow={count}></i> }
  </div>
  <ul class="places">
    <li><b>"{copies(book.stock.printed)} printed:"</b></li>
    for i, (label, count) in @places key i {
      <li><i class="place-{i}"></i> "{count.with_commas()} {label}"</li>
    }
  </ul>
}

view AskingBack(book: Book) {
  live most = knowledge.most_to_refund(game.house, book)

  <p id="asking-back">
    if @most == 0 {
      "Nothing can be asked back."
    } else {
      "Shops could still ask back up to " <b>{exact_pounds(@most)}</b> "."
    }
  </p>
}
