# Reviews

## 2027-01-08, at 0175bd4

One bug, in a verdict of the annual chart. I found none in the copies, the money or the saves.

### The bug: a book that was out of print all year is stamped "A steady seller"

- **Input.** Start game 22, print 1,000 in May, and then only end months. Read the chart for year 2,
  which opens in January of year 3.
- **Right answer.** "Out of print". The book was flagged "No stock" in every month of year 2, and no
  printing arrived. Shops ordered 6,961 copies and were sent 3, which were returns. It sold 75, to
  790 readers. With no printing at all, the same book and year are stamped "Out of print".
- **What it did.** It stamped "A steady seller", beside "The readers numbered 790, and 715 of them
  found none to buy." So it praises a year in which the player lost nine sales in ten.
- **Also seen** in game 4, printing 1,000 in May and 2,500 in September. Year 2 has 41,020 ordered,
  2 sent and 2,677 of 3,806 readers turned away, and gets the same stamp.

### For the owner to decide

1. **Is it enough that "could still ask back" is exact only in January?** README.md says that it errs
   high, to keep this year's sales hidden. But with no firm sale, in year 1 it's just all that you've
   taken less refunds, which point 3 of the ticket asks it not to be. In game 1, print 5,000 in May.
   From June to August it says £9,427.20, when the shops hold no copy at all. In December it says
   £36,150.72, when they could ask for £21,822.72 and the cash is £20,419. It's safe, but a player who
   puts it aside has nothing to print with.
2. **Should a real hit be stamped "An echo" in a later year?** It is when that year's returns come to
   more than half its readers, as happened 7 times in 60 games. A test asks for this, but it may read
   as if the earlier verdict was wrong.
3. **Should the sums on the page add up to the pound?** Each line is rounded by itself. In game 1 with
   5,000 printed in May, year 1's lines come to £2,957 and its closing cash is £2,956. The final
   valuation can be £1 out in the same way. The pence behind them are right.

### What I tried

Most of it was on the built page in Chromium, at 1,400px and 360px wide.

- The ticket's seven cases give its figures.
- In 200 whole games with random moves, run through the rules alone, nothing panicked and every year's
  accounts closed at the cash. The figure was never below the refunds that followed, and was exact
  each January and at the end.
- At 36 points in 12 of those games, with up to 14 books and with old and new saves, each book's
  copies added up, and so did the total. Apart from the new lines, the page read just as it did before
  the ticket.
- Double clicks on End, Sign, a shop, Play again and Start; held keys; keys under a dialog; and Undo of
  several moves. No month was played by mistake.
- Two tabs, with a signing, an Undo and a new game in one while the other had that book or dialog open.
- Saves that were cut short, edited or unreadable four times running, and full storage. Each unreadable
  text was kept, and the page said when it couldn't save.
- Game numbers that are out of range or oddly written.

## 2027-01-08, a second review, at 50ac76e

I found no new bug. The code hasn't changed since the review above, so its bug and its three questions
still stand.

### For the owner to decide

1. **Should a first novel that has faded be stamped "Early days"?** In game 1, sell firm and print
   2,500 in May, as in the ticket's case 3, and read the chart for year 1. The book has been on sale
   for ten months, and its readers have fallen from 1,210 a month to 244. Without the firm sale, the
   same readers and sales are stamped "An echo". A hit that's still catching on is stamped "Early days"
   too, so a player could take it as a reason to reprint. In games 1 to 100, this opening does it to 15
   of the 52 novels that fade. No other print run does, firm or not.
2. **Should a refusal cover End and Undo on a phone?** At 390px wide, tap "10,000 copies" in a new
   game. "That's more than the bank will lend you" lies over both buttons for about five seconds, and
   a tap on End does nothing until it goes or is closed.

### What I tried

It was on the built page in Chromium, apart from the last two lines, which used the rules alone.

- About 1,300 months of random clicks in 44 games, with signings undone and replaced. At 542 points
  the page matched a fresh load of its save. The bookkeeper's letter agreed with the cash, no carrier's
  letter named more than was then refunded, and the bank warned before every early closure. Firm sales
  and campaigns ran for the months that the desk named.
- Double clicks and taps on every shop, on Close, on Sign and on the last End, at eight window sizes,
  and where Sign lies over End or a print run. A second one within half a second never made a move.
- A tab brought back by the Back button, and a frozen tab, while another played on. Both caught up.
  With storage blocked, the game plays and says that it can't save.
- Sorting the whole list by each column, paging a shop's invoices, and a visit with 13 books on sale.
- Dark mode, 320px wide, a phone on its side and a tablet. With 14 books in year 5, a move takes
  30ms, or 120ms with the processor slowed six times.
- Nine ways to misuse prices, firm sale and publicity, over 41 games each. None brings back the old
  price trick. The best was always charging £15, which takes a wary player's median from £140,000 to
  £150,000.
- The annual chart's verdicts in 180 whole games, set against their own figures.
