# Sale or Return

This is a game about running a small publisher. Twenty bookshops can send back whatever they don't
sell, and they exaggerate their orders whenever you run short. So a flood of orders may be a hit or an
expensive echo, and you only learn which when the annual chart comes out. Your aim is to last five
years, and leave the house worth as much as you can.

## Play a first year

Run `stet run --watch` in this folder, and open http://127.0.0.1:8080. The game is a web page written in
Stet, whose pages are experimental. It needs Node 22.15 or later, and has only been tried in Chromium.

1. Press **New game**, which is the round arrow at the top. Type 1 as the game number, and press **Give
   up this game and start**. It's May, and you have £10,223. Shops ordered 2,507 copies of your novel
   in April, and you had none to send.
2. Press **5,000 copies**. They cost £9,500, and will be ready by the end of August.
3. Press **End May**, and go on ending months. In September, you find that the shops have taken 4,007
   copies and paid £26,724. It looks like a hit.
4. In October, the street says "No shop ordered it in September."
5. In December, the carrier writes that 2,395 copies are on their way back, and you'll refund £15,815.
6. Press **End December**. The annual chart stamps the novel "An echo", for behind orders of 21,730
   copies there were just 5,013 readers. You have £2,956 left, and 3,382 copies in the warehouse.

Now try the same in game 2, where the novel is a real hit. The **?** button has the help and the keys.

## The rules

### A month

You first make your moves. You can print, promote or reprice a book, sell it firm, and remainder or pulp
its stock. You can sign one of the three manuscripts that agents send every four months, and visit one
shop to count its sales and shelves. You can't spend beyond your overdraft, and each book can have one
printing ordered in a month and one campaign at a time. A larger printing is cheaper per copy, but takes
longer. **Undo** takes back this month's decisions in turn, but never a visit.

Then you press **End**, which is never refused while the game lasts, and the month runs in this order:

1. Last month's vans arrive, bringing parcels to the shops and returns to your warehouse.
2. Each shop sells to as many of its readers as it has copies for, oldest copies first.
3. Each shop sends back what it doesn't expect to sell.
4. The printer delivers what's due.
5. The shops order, and pay for what you send.
6. You pay for the office, carriage, storage and any interest.

Every printed copy is in the warehouse, in transit, in a shop, sold or pulped.

### Orders and returns

Shops order from their own sales and past shortages. For a new book, they start from what an author of
that fame usually sells. A short delivery alarms a shop and a full one calms it, and an alarmed shop asks
for up to four times what it needs. You send all that's ordered if you can, and otherwise share what you
have in proportion to the orders.

A shop pays the cover price of the day, less its own discount. A copy keeps the terms on which it was
sent, and a return refunds exactly the price that shop paid for it. A shop judges what's spare by its
whole shelf, but returns only sale-or-return copies, oldest first, and none in a parcel's first three
months.

### Prices

Changing the price is free. A copy carries the cover price of the day on which it was last sent out. Once
the vans have arrived, a shop's readers go by the oldest copy on its shelf for the whole month, or by the
price of the day if the shelf is bare.

### Firm sale and remainders

A firm sale is free, and covers a book's orders for six months, from this month or from its first orders.
Shops then order just what they need, get five more points of discount, and can never return those copies.
Shortages still alarm them, which shows afterwards. You can't stop a firm sale, or choose another while it
runs or waits.

To remainder is to sell one or more warehouse copies to a dealer, for £1 each and with no carriage. He
pays at once, even if you're beyond your overdraft. For that month and the next five, each shop loses a
quarter of the book's readers, with the loss rounded down. Remaindering again only restarts those six
months. His copies never come back or count as bought by readers, and they leave a book's steady readers
as they were.

From July of year 5, both kinds of sale are refused. A firm sale ends with that June, but a remainder's
six months run on. Your partner warns you in May.

### What you can know

A year's readers and sales stay hidden until it or the game has ended. Until then, you have only your
visits, the critic and your reader for clues.

Under each book's copies is the most that shops could still ask back for it, and the whole list has the
total once you have two books. The figure counts each sale-or-return copy at what its shop paid, without
carriage, until it's refunded or an annual chart counts it as sold. So it's exact in January and at the
end, and in between it can be far too high. It doesn't limit what you may spend.

The annual chart ranks the books by their readers, and gives each a stamp for that year alone. A book that
would be "A steady seller" is "Out of print" if more than half of its readers found none to buy. "Early
days" is only for a book with two months or fewer in the shops, or a hit that's still catching on. A book
under a year old that no other stamp fits is "Settling down". The help explains all six.

### The money and the end

The bookkeeper writes each month with the takings, refunds and bills, and one sum for any remainders. Those
have their own line in the year's accounts, which like the final valuation are in pounds and pence.

The bank lends £5,000, plus half of what shops paid in the last twelve months, less refunds, for books
that had already been on sale for a year. It lends nothing against remainders, and closes you if two
months running end beyond its limit. Otherwise the game lasts five years.

Your score is your cash, less refunds for the sale-or-return copies in shops or in transit, plus £3 for
each steady reader of the coming year. Copies in the warehouse count for nothing.

### Saves and the page

The game is saved in your browser as its number, its rules and its moves, which are played again to
rebuild it. A number always deals the same manuscripts and readers, so a friend can try your game. An
old save has every kind of move, but keeps two old rules to its end:

- If it names no price rule, its readers always go by the price of the day.
- If it names no shuffle, it keeps the original order of manuscripts, which hints at the first novel's
  readers. A new game with that number has the same first novel, but other manuscripts.

If a save can't be read, the page says so until you make a move or start another game. The old text stays
in the browser, and is under `sale-or-return.unread` from then on.

A click or a tap on End is ignored within half a second of one that played a month, but every press of a
key counts. A refusal shows for five seconds, or until the next replaces it. Neither a refusal nor the
notice that a save has failed covers End or Undo, at any width from 320 pixels.

## What's proved, and what's only tested

The proofs cover what each move does to every book and to each shop's account, in any game. They don't
rule out a crash, since most say only what's true if the code runs to its end. What the page draws, which
move a button makes, and saving and rebuilding a game are only tested.

- **A month.** It's proved that a move is accepted exactly when the rules allow it, costs its listed price
  and changes only the book that it names, and that a refused one changes nothing. So are the six steps,
  the count of copies, the rule for larger printings, and that Undo never takes back a visit or an ended
  month. The rates of the bills, and which decision Undo takes back, are only tested.
- **Orders and returns.** All of these rules are proved, with a short supply shared to within a copy.
- **Prices.** It's proved which price each shop's readers go by, and that a game keeps the rule in its
  save. How many readers a price brings, and which rule an old or a new save gets, are only tested.
- **Firm sale and remainders.** It's proved which months each one covers, what it pays, how it changes
  orders and readers, and that those copies never come back. The months that the desk names, your
  partner's warning, and that steady readers are untouched are only tested.
- **Hidden figures.** It's proved that the charts, the ending and the figures for copies and refunds count
  readers and sales only once they're out, that a visit shows only its own shop, and that there's no
  valuation before the end. The page doesn't build if it reads a hidden field, or calls a rule that
  package.stet doesn't allow it. That nothing else gives them away is only tested, mainly by pairs of games
  that differ in nothing else and have to look alike.
- **What shops could ask back.** It's proved that the figure and its total are as described, and that
  whatever you do next, the refunds for the copies already sent stay within it.
- **Stamps.** It's proved that "A steady seller" and "Out of print" never contradict the count of readers
  who found none. It's also proved that "Early days" goes only to such a book as described, and that such a
  book is never "An echo", "A steady seller" or "Settling down". Which stamp a book gets within those
  limits is only tested.
- **Money.** It's proved that your cash is the founding money, plus takings and remainders, less refunds
  and expenses, and that the accounts' last line is the sum of the others. So are the overdraft, apart from
  its £5,000, and when the game ends. That the accounts and the bookkeeper agree with your cash is only
  tested.
- **The score.** It's proved that it takes off just the right refunds, and counts every book's steady
  readers. How many those are, and adding up the score, are only tested.

Everything else is only tested, such as the readership, publicity, manuscripts, clues and post. Two slow
models follow every copy of a book and the money of a house with several. Simple strategies play whole
games, to check that believing the orders is usually ruinous, that wariness survives, and that knowing the
readers does best.

## Working on it

    stet prove --thorough             # proves the claims
    stet test --thorough --scripts    # runs the tests, which need Chromium
    stet release                      # writes the site to site/dist

The code is in site/src. `rules/` has the rules, with no vars or views, and is best read from the inside
out: `invoice`, `consignment`, `account`, `stock`, `buyer`, `book` and `house`. `game` and `screen` have the
state, and `views/` draws it.

The modules `memory`, `shop_month`, `book_specs`, `outcomes` and `later_refunds` never run. They state
what the proofs hold the code to, so a changed rule has to be changed there too. Like the other spec
functions and the slow models, they stay apart from the code that they check. A changed rule also needs a
field in the save, whose default is the old way, so that a game under way doesn't alter.

A test goes beside what it checks, so the help's wording is checked in `views/help.tests`. One that plays
whole games to check a rule is in `rules/` under that rule's name, and one about the whole page is at the
top of site/src. Shared helpers are in `rules/helpers/` if they make or play games, and in
`views/helpers/` if they work or read the page.

The page uses Stet's look, data tables, dialogs, tabs, toasts, tooltips, shortcuts and icons. It leaves out
extra/undo, which keeps whole copies of a value in memory, because Undo here just drops a saved move and
so works after a reload and across tabs. There's no part for charts, so those are drawn by hand.
