import widgets/tooltips
import ./game
import ./views/masthead { Masthead }
import ./views/order_book { OrderBook }

view Page() {
  <div class="page">
    <Masthead/>
    <main>
      <OrderBook book={game.house.books[0]}/>
    </main>
    <tooltips.Tooltips/>
  </div>
}
