# Sale or Return

A game about running a small publisher. Twenty bookshops can send back whatever they don't sell, and
they exaggerate their orders whenever you run short. So a flood of orders may be a hit, or an
expensive echo, and you only learn which when the annual chart comes out.

Each month, choose print runs, publicity and prices, visit one shop for a clue, and press **End**. To
keep copies from coming back, sell a book firm or remainder it. Agents send three manuscripts every
four months. Books that are over a year old raise your overdraft, which lets you bid for bigger names.
Last five years, and leave the house worth as much as you can. The **?** button has the details and
the keys. The game is saved in your browser, and a game's number always deals the same manuscripts and
readers, so a friend can try yours.

    stet run --watch                  # serves it at http://127.0.0.1:8080
    stet prove --thorough             # proves the claims
    stet test --thorough --scripts    # runs the tests, which need Chromium
    stet release                      # writes the site to site/dist

It's written in Stet, whose pages are experimental. It needs Node 22.15 or later to build, and has
only been tried in Chromium.

## Selling for good

- **Firm sale** is free, and covers a book's orders for six months, from this month or from its first
  orders. It can't be stopped, or chosen again while it runs or waits. Shops order just what they need,
  and get five more points of discount. Deliveries still alarm or calm them, which shows afterwards.
- **A copy keeps the terms on which it was sent.** A shop sells its oldest first and reckons on its whole
  shelf, but sends back only sale-or-return copies. The valuation takes nothing off for firm ones.
- **Remainders** are warehouse copies that a dealer buys for £1 each. He pays at once, even beyond the
  overdraft, and there's no carriage. Remaindering none is refused. The copies are sold, but never
  count as bought by readers. The money has its own line in the accounts, and isn't lent against. The
  bookkeeper's next letter gives one sum for all your books.
- **His copies take readers.** For that month and the next five, each shop loses a quarter of the book's
  readers, with the loss rounded down. Remaindering again restarts the six months, and takes no more.
  The steady readers in the valuation are untouched.
- **From July of year 5 both are refused,** and a firm sale that's running or waiting ends with June.
  A remainder's six months run on. Your partner warns you in May.
- Undo takes either back within its month, and a game that was saved earlier has both.

## What the shops could still ask back

- **Each book that's out has the figure under its copies,** in pounds and pence. The whole list, which
  appears once you have two books, has their total.
- **It's for the refunds that the valuation takes off:** sale-or-return copies in shops or in transit
  either way, however new, each at what its shop paid. It has no carriage, and no firm or remaindered
  copies.
- **This year's sales come off only in January,** since the exact sum would give them away. So it's
  exact each January and once the game is over. In between it rises with each sale-or-return invoice
  and falls with each refund, and is too high by what the shops paid for the sale-or-return copies that
  they've sold this year. A visit doesn't change it.
- It's only there to be read, and changes neither the overdraft nor what you may spend. A game that
  was saved earlier has it too.

## The annual chart

- **A stamp judges one year,** so a real hit may be "An echo" in a later year of heavy returns.
- **No book is "A steady seller" if more than half of the year's readers found none to buy.** It's
  "Out of print" instead, even if a printing arrived. With exactly half, it's still steady.
- **"Early days" is only for a book with two months or fewer in the shops** when the year or the game
  ends, or for a hit that's still catching on. Any other book under a year old that no other stamp fits
  is "Settling down". The help says what each stamp means.
- **The year's accounts are in pounds and pence,** and so is the final valuation, so that they add up as
  they're shown.

## Prices, turns and saves

- **Readers go by the price on the copy.** A copy carries the cover price of the day on which it was
  sent to its shop, and a returned one is priced afresh when it goes out again. Once the month's vans
  have arrived, a shop's readers go by the oldest copy on its shelf for the whole month, or by the price
  of the day if the shelf is bare. Changing the price is free, and shops pay by the price of the day.
- **A change of rule doesn't alter a game under way.** A save records its rules. One from before
  prices were printed on the copies keeps the old rule to its end, so its readers always go by the
  price of the day. Every new game has the new rule, and its number deals the same books as before.
- **A double click on End plays one month.** A click or a tap is ignored if it comes less than half a
  second after one that played a month. Each press of a key plays a month, however quick.
- **A refusal never lies over End or Undo,** at any width from 320 pixels, and nor does the notice that a
  save has failed. It shows for five seconds, or until the next refusal replaces it.
- **The page says when a save can't be read,** until you make a move or start another game. The old text
  stays in the browser, and is under `sale-or-return.unread` from then on.

## The rules that it keeps

The proofs cover what each move does to every book and to each shop's account. They have three gaps,
which every rule below shares:

- What the page draws, and which move a button makes, are only tested, with one book and with several.
- So is rebuilding a game from its saved moves, which is how the page gets the game that it shows.
- They don't rule out a crash. Most of them say only what's true if the code runs to its end.

**Every printed copy is in the warehouse, in transit, in a shop, sold or pulped.** It's proved that:

- those five add up to the copies printed, and each copy is counted where it is. Remaindered copies
  are sold, and are counted apart from those that readers bought;
- a month adds just the printings that are due, and only you remainder or pulp anything;
- a parcel reaches its shop's shelf a month after it's sent, and a return reaches the warehouse a
  month after it's sent back;
- a shop sells to as many of its readers as it has copies for, and the month's figures count just the
  copies that moved.

**A return refunds exactly the price that shop paid for it.** It's proved that:

- a shop is charged the cover price of the day less its own discount, which is five points higher if
  it buys firm. The invoice is never rewritten;
- each copy is refunded at its own invoice's price, and a sold copy never is;
- a shop sells its oldest copies first, returns its oldest sale-or-return copies first, and returns
  none in a parcel's first three months;
- your cash is the founding money, plus each month's takings and £1 for each remaindered copy, less
  each month's refunds and your expenses.

Adding those figures up for the bookkeeper's letter and the year's accounts is only tested. It's proved
that the accounts' closing cash is the sum of their other lines. That it's your true cash, and that the
accounts and the valuation add up as they're shown, is only tested.

**A copy that was sold firm or remaindered never comes back, and is never refunded.** It's proved that:

- an invoice keeps its terms, and a firm one never has a copy on its way back, a return or a refund;
- a month's invoices and chart figures are marked firm exactly when a firm sale covers that month;
- a firm sale covers six months from your choice or the book's first orders, whichever is later, and
  none after June of year 5;
- no move lowers the count of remaindered copies, and remaindering leaves the overdraft limit as it was;
- in the month of a book's latest remainder and the next five, each shop loses a quarter of its
  readers, with the loss rounded down. In any other month it loses none.

The months that the desk names, and the "Remainders" line in the accounts, are only tested. A test
also checks that a game with no firm sale or remainder ends as it did before those were added.

**You never refund more for the copies already sent than the shops could still ask back.** It's proved
that:

- a book's figure counts each sale-or-return copy at what its shop paid, until it's refunded or an
  annual chart counts it as sold. A firm or remaindered copy adds nothing;
- the figure is never less than the refunds for that book's sale-or-return copies in shops or in
  transit, and equals them each January and once the game is over. In other months it can be far higher;
- the total is the sum of every book's figure;
- whatever you do next, the refunds for the copies already sent stay within the figure.

**Shops order from their own sales and past shortages.** It's proved that:

- a shop's memory is fed only its own sales, shelf and deliveries. A new book has no sales yet, so it
  starts from what an author of that fame usually sells there;
- what a shop orders and sends back is worked out from that memory, its own stock and the terms alone;
- it's sent no more than it ordered, and no less while the warehouse has copies;
- a short supply is shared in proportion to the orders, to within a copy;
- a short delivery alarms a shop, a full one calms it, and its sales do neither;
- a shop that needs copies asks for more than it needs exactly when it's alarmed and isn't buying
  firm, and never for more than four times as many.

**Readers go by the price on the copy.** It's proved that:

- a parcel is marked with the cover price of the day on which it's sent, and the mark never changes;
- each month, the price that sets a shop's readers is the one on its oldest copy. If it has no copies,
  or the game has the old rule, it's the price of the day;
- a game is rebuilt with the rule in its save, and neither a move nor Undo changes that rule.

How many readers a price brings is only tested. So is giving an old save the old rule, and a new game
the new one.

**The readers stay hidden until January.** It's proved that:

- a month's readers and sales are counted once its year or the game has ended, and never before. That
  holds for the monthly chart, the annual ranking, the ending, the copies "known to be sold" and what
  the shops could ask back;
- there's no valuation until the game is over;
- the sales and shelf counts that a visit shows are those of the shop that you visited;
- Undo never takes back a visit, or anything from a month that has ended.

The page doesn't build if it reads a field that holds readers, sales, shelves or a book's appeal, or
calls a rule that package.stet doesn't allow it.

That nothing else on the page gives them away is only tested. Three pairs of games in year 1 differ
only in their hidden figures, and each pair has to look exactly alike. In one other game, the page is
searched for the hidden figures over 200. Another test checks that nothing shown of one manuscript is
a clue to the readers of another.

The critic, your reader and a bookseller's remark are meant as hints, and are only tested.

**The annual chart's stamps fit a book's sales and its age.** It's proved that:

- no book is "A steady seller" in a year when more than half of its readers found none to buy, and it's
  only in such a year that a book is "Out of print";
- "Early days" goes only to a book with two months or fewer in the shops, or to a hit whose word of mouth
  has yet to peak. Such a book is never "An echo", "A steady seller" or "Settling down".

Which stamp a book gets within those limits is only tested.

These are proved too:

- A move is accepted exactly when the rules allow it and you can pay for it. It costs what its price
  list says, and changes only the book that it names. One that's refused changes nothing.
- Ending a month is never refused until the game is over, and it trades every book exactly once.
- The bills and the overdraft are worked out over every book. Their rates are only tested.
- The bank closes you exactly when two months running end beyond the overdraft. Otherwise the game
  lasts its five years.
- A larger printing is cheaper per copy, and takes more months, than any smaller one.

**Your final score is your cash, less refunds for unsold copies, plus your books' steady readers.**
It's proved that:

- those refunds cover each sale-or-return copy that's in a shop or in transit, and no firm one;
- every book's steady readers are counted.

Putting those together into the score is only tested. So is how many steady readers a book has, and
that copies in the warehouse count for nothing.

Everything else is only tested too: the readership and what prices and publicity do to it, how long a
campaign runs, the manuscripts, the post, saving, the End button, where messages appear, and that Undo
takes back your last decision. One test follows every copy of a book, and another follows the money of a
house with several.
Simple strategies play whole games, to check that believing the orders is usually ruinous, that
wariness survives, and that knowing the readers does best.

## The code

- `site/src/rules/` has the rules, with no vars or views. Read it from the inside out:
  `consignment`, `account`, `stock`, `buyer`, `book` and `house`.
- `memory`, `shop_month`, `book_terms`, `outcomes` and `later_refunds`, in the same folder, never run.
  They state what the proofs hold that code to, so a rule that's changed has to be changed there too.
- `site/src/game.stet` and `screen.stet` have the state, and `site/src/views/` draws it.
- A save is a game's number, its shuffle, its price rule and its moves, which are played again to
  rebuild it. So a change of rule needs a field in the save, whose default is the old way. A save that
  names no shuffle keeps the original one, whose order hints at the first novel's readers. A new game
  with the same number has the same first novel, but other manuscripts.

The page uses Stet's look, data tables, dialogs, tabs, toasts, tooltips, shortcuts and icons. It
leaves out extra/undo, which keeps whole copies of a value in memory: here Undo just drops a move
from the saved list, and so works after a reload and across tabs. There's no part for charts, so
those are drawn by hand. The post measures itself to offer "More letters", so every test that opens
the page runs in Chromium.
