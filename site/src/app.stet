import widgets/shortcuts
import widgets/tabs
import widgets/toasts
import widgets/tooltips
import ./commands { commands, run }
import ./game
import ./screen
import ./views/desk { Desk }
import ./views/ending { Ending, NewGame }
import ./views/help { Help }
import ./views/masthead { Masthead }
import ./views/offers { Offers }
import ./views/order_book { OrderBook }
import ./views/post { Post }
import ./views/report { Report }
import ./views/shelf { Shelf }
import ./views/shop_sheet { ShopSheet }
import ./views/stock_list { StockList }
import ./views/street { Street }

view Page() {
  var listener = shortcuts.Listener()

  // A key that's held down mustn't run through the months, since they can't be undone.
  <div
    on.keydown={if not event.repeat and @listener.press(event, commands) is some(id) { run(id) }}
  >
    <div class="top">
      <Masthead/>
      if game.is_save_unreadable {
        <p class="alert warning" role="alert">
          "Your saved game couldn't be read, so this is a new one."
        </p>
      }
    </div>
    <main>
      <div class="trade">
        <Shelf/>
        <tabs.Panel id="books" class="book">
          <Street book={screen.book}/>
          <OrderBook book={screen.book}/>
        </tabs.Panel>
      </div>
      <div class="office">
        <Post/>
        <Desk id={screen.book_id} book={screen.book}/>
      </div>
      if game.house.books.size > 1 { <StockList/> }
    </main>
    <OpenSheet/>
    <toasts.ToastList/>
    <tooltips.Tooltips/>
  </div>
}

view OpenSheet() {
  match screen.sheet {
    some(:offers) => <Offers/>
    some(:shop(shop)) => <ShopSheet shop={shop} book={screen.book}/>
    some(:report) => <Report/>
    some(:ending) => if game.house.is_over() { <Ending/> }
    some(:new_game) => <NewGame/>
    some(:help) => <Help/>
    none => {}
  }
}
