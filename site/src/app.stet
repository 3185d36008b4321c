import widgets/toasts
import widgets/tooltips
import ./game
import ./views/desk { Desk }
import ./views/masthead { Masthead }
import ./views/order_book { OrderBook }

view Page() {
  <div class="page">
    <Masthead/>
    <main>
      <OrderBook book={game.house.books[0]}/>
      <Desk id={0} book={game.house.books[0]}/>
    </main>
    <toasts.ToastList/>
    <tooltips.Tooltips/>
  </div>
}
