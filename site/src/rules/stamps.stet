// The stamp with which the annual chart sums up one year of one book.
import ./book { Book, Record }
import ./costs { is_backlist }
import ./figures { Figures }

pub table Stamp | label: Str {
  hit           | "A real hit"
  echo          | "An echo"
  out_of_print  | "Out of print"
  steady        | "A steady seller"
  early_days    | "Early days"
  settling_down | "Settling down"
}

// `records` are the book's months in that year, and `total` is the sum of their figures.
pub fn judge(book: Book, records: [Record], total: Figures) -> Stamp {
  claim result.is_fair_to_readers(total.readers, total.sold)
  claim result.is_fair_to_age(book, records)

  appeal = book.manuscript.appeal
  ages = records.filter_map(record => book.age_in(record.month))
  is_old = records.any(record => is_backlist(book, record.month))
  many_came_back = total.returned * 2 > total.readers
  most_found_none = total.sold * 2 < total.readers

  // Each stamp has one line, and the first that fits is given.
  if ages.any(age => appeal.is_riding_high(age)) { return :hit }
  if most_found_none and (total.sent == 0 or (is_old and not many_came_back)) {
    return :out_of_print
  }

  // A shop orders two months ahead, so a new book's orders are bound to outrun its readers. And
  // however far they ran ahead, they were no echo if the readers are still on their way.
  if ages.all(age => age < 2) or ages.all(age => appeal.is_catching_on(age)) { return :early_days }
  if many_came_back or (not is_old and total.ordered > 2 * total.readers) { return :echo }
  if is_old { return :steady }
  :settling_down
}

// No stamp contradicts the count of readers who found none, which is shown beside it.
pub spec fn Stamp.is_fair_to_readers(self, readers: Int, sold: Int) -> Bool {
  most_found_none = 2 * (readers - sold) > readers
  match self {
    :steady => not most_found_none
    :out_of_print => most_found_none
    else => true
  }
}

// "Early days" tells the player to reprint, so it's kept for a book whose readers may yet come.
// Nor is such a book written off.
pub spec fn Stamp.is_fair_to_age(self, book: Book, records: [Record]) -> Bool {
  match self {
    :early_days => is_early(book, records)
    :hit | :out_of_print => true
    else => not is_early(book, records)
  }
}

// Whether a book ends these months with at most two in the shops, or as a hit whose word of mouth
// has yet to peak. It's in the shops from the month after it's published.
spec fn is_early(book: Book, records: [Record]) -> Bool {
  published = book.published_in else return true
  appeal = book.manuscript.appeal
  months = if appeal.swell > 0 { max(2, appeal.crest) } else { 2 }
  every record in records { record.month - published <= months }
}
