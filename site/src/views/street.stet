// The high street, showing last month's trade in the chosen book.
import ../game
import ../rules/book { Book }
import ../rules/figures { Figures }
import ../rules/shops { Shop }
import ../rules/units { Month }
import ../screen
import ./buildings { Printworks, Shopfront, Van, Warehouse }
import ./format { copies, month_name, short_month }

pub view Street(book: Book) {
  live now = game.house.month
  live trade = book.last_month()
  live work = book.manuscript.work

  <section class="street season-{(@now + 1) % 12 / 3}" aria-label="The high street">
    <header>
      <h2 id="book-title" tabindex="-1">
        {book.title()} <small>"{@work.author} · {@work.genre.label}"</small>
      </h2>
      <p id="summary">{summary(book, @now)}</p>
    </header>
    <div class="terrace">
      <div class="yard">
        <Printworks note={printer_note(book, @now)} is_busy={not book.at_printer(@now).is_empty()}/>
      </div>
      for shop in Shop.all[..10] { <Premises shop={shop} book={book}/> }
    </div>
    <div class="road">
      <span class="hint wide-only">
        <i class="short"></i>
        "ordered, not sent"
        <i class="sent"></i>
        "sent"
        <i class="back"></i>
        "coming back"
      </span>
      if @trade.sent > 0 {
        <div class="outward" key={@now}>
          <Van label="{@trade.sent.with_commas()} sent" is_returning={false}/>
        </div>
      }
    </div>
    <div class="terrace">
      <div class="yard"><Warehouse copies={book.stock.in_warehouse}/></div>
      for shop in Shop.all[10..] { <Premises shop={shop} book={book}/> }
    </div>
    <div class="road">
      if game.house.visited is none and not game.house.is_over() {
        <span class="hint">"Pick a shop to see what's really selling"</span>
      }
      if @trade.sent_back > 0 {
        <div class="homeward" key={@now}>
          <Van label="{@trade.sent_back.with_commas()} unsold" is_returning={true}/>
        </div>
      }
    </div>
  </section>
}

view Premises(shop: Shop, book: Book) {
  live trade = book.latest[shop.id()]

  <button
    class="plain premises"
    id="shop-{shop.name}"
    aria-label={shop.label}
    data-tip={describe_trade(shop, @trade)}
    on.click={screen.open(:shop(shop))}
  >
    <Shopfront shop={shop} trade={@trade}/>
  </button>
}

fn describe_trade(shop: Shop, trade: Figures) -> Text {
  if trade.sent_back > 0 {
    return "{shop.label} is sending back {copies(trade.sent_back)}."
  }

  if trade.ordered == 0 { return "{shop.label} ordered none." }
  "{shop.label} ordered {copies(trade.ordered)}, and was sent {trade.sent.with_commas()}."
}

fn summary(book: Book, now: Month) -> Text {
  if book.printings.is_empty() { return "It's signed. Now choose a first printing." }
  if book.published_in is none { return "The first printing is on the press." }

  trade = book.last_month()
  if trade.ordered == 0 { return "No shop ordered it in {month_name(now - 1)}." }
  sent = if trade.sent == 0 {
    "none"
  } else if trade.sent == trade.ordered {
    "every one"
  } else {
    trade.sent.with_commas()
  }

  "Shops ordered {copies(trade.ordered)} in {month_name(now - 1)}. You sent {sent}."
}

fn printer_note(book: Book, now: Month) -> Text {
  due = book.at_printer(now).first()?.due() else return "idle"
  "{book.copies_due(due).with_commas()} by end {short_month(due)}"
}
