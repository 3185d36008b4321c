# Sale or Return

A game about running a small publisher. Twenty bookshops can send back whatever they don't sell, and
they exaggerate their orders whenever you run short. So a flood of orders may be a hit, or an
expensive echo, and you only learn which when the annual chart comes out.

Each month, choose print runs, publicity and prices, visit one shop for a clue, and press **End**.
Agents send three manuscripts every four months. Books that are over a year old raise your
overdraft, which lets you bid for bigger names. Last five years, and leave the house worth as much
as you can. The **?** button has the details and the keys. The game is saved in your browser, and a
game's number always deals the same manuscripts and readers, so a friend can try yours.

    stet run --watch                  # serves it at http://127.0.0.1:8080
    stet prove --thorough             # proves the claims
    stet test --thorough --scripts    # runs the tests, which need Chromium
    stet release                      # writes the site to site/dist

It's written in Stet, whose pages are experimental. It needs Node 22.15 or later to build, and has
only been tried in Chromium.

## The rules that it keeps

**Every printed copy is in the warehouse, in transit, in a shop, sold or pulped.** It's proved that
those five always add up to the copies printed, and that a month adds just the printings that are
due. That each count is shown under the right name is only tested.

**A return refunds exactly the price that shop paid for it.** Each parcel keeps its own price. It's
proved that the parcel's payment and its refunds are both at that price, that a sold copy is never
refunded, and that your cash is the founding money, plus those payments, less those refunds and your
expenses. The size of each shop's discount, and that a shop sells and returns its oldest copies
first, are only tested, against a model that follows every copy.

**Shops order from their own sales and past shortages.** It's proved that:

- an order is worked out from that shop's memory and shelf alone, and no more than that is sent;
- a short delivery alarms a shop, a full one calms it, and its sales do neither;
- a shop that needs copies asks for more than it needs exactly when it's alarmed, and never for more
  than four times as many.

How a shop estimates its need is only tested, and so is the fact that its memory is fed only its own
sales and deliveries. A new book has no sales yet, so a shop starts from what an author of that
fame usually sells there.

These are proved too:

- A larger printing is cheaper per copy, and takes more months, than any smaller one.
- Rationing shares out every copy that's both available and ordered.
- The figures for the monthly chart include a month's readers once its year or the game has ended,
  and never before. That the page draws only those is tested.
- A move that's refused changes nothing, and a month can always be ended until the game is over.

The proofs say nothing about a call that panics. Everything else is only tested: the readership, the
bills, the overdraft, the reports, the valuation, saving, Undo and all that's drawn. Simple
strategies play whole games, to check that believing the orders is usually ruinous, that wariness
survives, and that knowing the readers does best.

## The code

- `site/src/rules/` has the rules, with no vars or views. Read it from the inside out:
  `consignment`, `account`, `stock`, `buyer`, `book` and `house`.
- `site/src/game.stet` and `screen.stet` have the state, and `site/src/views/` draws it.
- A save is a game's number and its moves, which are played again to rebuild it. So retuning the
  rules also changes the games that are under way.

The page uses Stet's look, data tables, dialogs, tabs, toasts, tooltips, shortcuts and icons. It
leaves out extra/undo, which keeps whole copies of a value in memory: here Undo just drops a move
from the saved list, and so works after a reload and across tabs. There's no part for charts, so
those are drawn by hand.
