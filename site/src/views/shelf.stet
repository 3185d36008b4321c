// The house's books, which are the page's tabs, and the tray of manuscripts.
import icons { Icon }
import widgets/tabs
import ../game
import ../rules/manuscripts { next_round_after }
import ../screen
import ./cover { Cover }
import ./format { month_name }

pub view Shelf() {
  <div class="shelf">
    <tabs.Tabs
      id="books"
      class="books"
      aria-label="Your books"
      items={List.filled_by(game.house.books.size, id => Int(id))}
      selected={screen.book_id}
      on.select={screen.choose(value)}
    >
      view label(id) {
        book = game.house.books.get(id) else return
        <Cover work={book.manuscript.work}/>
        <span class="sr-only">{book.title()}</span>
        if book.needs_printing(game.house.month) { <span class="flag">"No stock"</span> }
      }
    </tabs.Tabs>
    if game.house.books.size == 1 and not game.house.is_over() {
      <p class="goal wide-only">"You have five years to fill this shelf, and stay in business."</p>
    }
    <Tray/>
  </div>
}

view Tray() {
  if not game.house.offers.is_empty() and not game.house.is_over() {
    <button class="tray" on.click={screen.open(:offers)}>
      <Icon name={icons.files}/> "Read manuscripts"
    </button>
  } else if next_round_after(game.house.month) is some(month) and not game.house.is_over() {
    <p class="tray">"More manuscripts in {month_name(month)}"</p>
  }
}
