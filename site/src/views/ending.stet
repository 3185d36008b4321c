// How the game ended, and the form that starts another.
import ../game
import ../rules/calendar
import ../rules/diary { Seed }
import ../rules/knowledge
import ../rules/valuation { Valuation, reputation }
import ../screen
import ./cover { Cover }
import ./format { copies, date, exact_pounds, pounds }
import ./sheet { Sheet }

pub view Ending() {
  live is_bankrupt = game.house.standing is :bankrupt

  <Sheet
    title={
      if @is_bankrupt { "The bank has closed you down" } else { "After {calendar.years} years" }
    }
    is_news={true}
  >
    <div class="jackets">
      for id, book in game.house.books key id { <Cover work={book.manuscript.work}/> }
    </div>
    if @is_bankrupt {
      <p id="debt">"In {date(game.house.month)}, you owed {pounds(-game.house.cash)}."</p>
    } else if knowledge.final_valuation(game.house) is some(valuation) {
      <Worth valuation={valuation}/>
    }
    <Lifetime/>
    <div class="row">
      <button on.click={screen.open(:report)}>"See the true readers"</button>
      <button class="primary end" on.click={screen.open(:new_game)}>"Play again"</button>
    </div>
  </Sheet>
}

view Worth(valuation: Valuation) {
  <h3>{reputation(valuation.worth())}</h3>
  <dl id="worth">
    <dt>"Cash"</dt>
    <dd>{exact_pounds(valuation.cash)}</dd>
    <dt>"Refunds for unsold sale-or-return copies"</dt>
    <dd>{exact_pounds(-valuation.owed_to_shops)}</dd>
    <dt>"A backlist with {valuation.steady_readers.with_commas()} steady readers a year"</dt>
    <dd>{exact_pounds(valuation.goodwill())}</dd>
    <dt class="total">"The house is worth"</dt>
    <dd class="total">{exact_pounds(valuation.worth())}</dd>
  </dl>
}

view Lifetime() {
  live printed = game.house.books.sum(book => book.stock.printed)
  live total = knowledge.known_totals(game.house)

  <p id="lifetime">
    "You printed {copies(@printed)}, and readers bought {@total.sold.with_commas()}. "
    "Another {(@total.readers - @total.sold).with_commas()} went home empty-handed. "
    "This was game {game.house.seed}."
  </p>
}

pub view NewGame() {
  var seed: Seed? = game.random_seed()

  <Sheet title="New game">
    <form on.submit={if @seed is some(seed) { screen.start_game(seed) }}>
      <label>
        "Game number"
        <input inputmode="numeric" required value={edit @seed}/>
        <small>
          "A number always deals the same manuscripts and readers, so a friend can try yours. You're in game {game.house.seed}."
        </small>
      </label>
      <footer>
        <button class="primary">
          if game.house.is_over() { "Start" } else { "Give up this game and start" }
        </button>
      </footer>
    </form>
  </Sheet>
}
