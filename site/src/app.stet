import widgets/toasts
import widgets/tooltips
import ./game
import ./views/desk { Desk }
import ./views/masthead { Masthead }
import ./views/order_book { OrderBook }
import ./views/street { Street }

view Page() {
  <div class="page">
    <Masthead/>
    <main>
      <div class="trade">
        <Street book={game.house.books[0]}/>
        <OrderBook book={game.house.books[0]}/>
      </div>
      <Desk id={0} book={game.house.books[0]}/>
    </main>
    <toasts.ToastList/>
    <tooltips.Tooltips/>
  </div>
}
