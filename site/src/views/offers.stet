// The manuscripts that are on offer.
import ../game
import ../rules/manuscripts { Manuscript }
import ../screen
import ./cover { Cover }
import ./format { pounds }
import ./sheet { Sheet }

pub view Offers() {
  <Sheet title="From the agents" is_wide={true}>
    <p>
      "You can sign one of these, or none. The advance buys the book, and printing it is extra. "
      "With the overdraft, you have "
      <b id="spendable">{pounds(max(0, game.house.spendable()))}</b>
      " to spend."
    </p>
    <div class="offers">
      for offer in game.house.offers key offer.work.title { <Offer offer={offer}/> }
    </div>
  </Sheet>
}

view Offer(offer: Manuscript) {
  live work = offer.work
  live can_sign = game.house.refusal(:sign(offer.fame)) is none

  fn sign() {
    game.play(:sign(offer.fame))
    screen.choose(game.house.books.size - 1)
    screen.close()
  }

  <article id="offer-{offer.fame.name}">
    <div class="jacket">
      <Cover work={@work}/>
      <div>
        <p class="eyebrow">{@work.genre.label}</p>
        <h3>{@work.title}</h3>
        <p class="muted">{@work.author}</p>
        <p class="pitch">{@work.pitch}</p>
      </div>
    </div>
    <p>
      <b>"{offer.fame.label}. "</b>
      "Shops expect to sell about {offer.fame.reach.with_commas()} in the first month, and will order twice that. {@work.genre.habit}"
    </p>
    <p class="verdict">
      "Your reader: "
      <b>{"★".repeat(Int(offer.verdict) + 1)} {"☆".repeat(2 - Int(offer.verdict))}</b>
      <q>{offer.verdict.label}</q>
    </p>
    <button class="primary" disabled={not @can_sign} on.click={sign()}>
      if @can_sign {
        "Sign for {pounds(offer.advance)}"
      } else {
        "{pounds(offer.advance)} is out of reach"
      }
    </button>
  </article>
}
