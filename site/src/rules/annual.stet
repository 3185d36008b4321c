// The annual chart, which ranks a year's books and uncovers their true readership.
import ./book { Book, Record }
import ./figures { Figures }
import ./house { House }
import ./knowledge { is_out, revealed_until }
import ./stamps { Stamp, judge }
import ./units { Month }

// A year that bankruptcy cut short has a report too.
pub fn years_reported(house: House) -> Int {
  claim every month: Month {
    if month % 12 == 0 { is_out(month, house) == (month / 12 < result) }
  }

  revealed_until(house).ceil_div(12)
}

// A view can't read the readers and sales in `figures`, so they're given out beside it.
pub data Entry {
  id: Int,
  title: Text,
  figures: Figures,
  readers: Int,
  sold: Int,
  in_shops: Int,
  stamp: Stamp,
}

// The part of a book's year that the player may see.
spec fn shown(book: Book, year: Int, house: House) -> [Record] {
  book.history.filter(record => record.month / 12 + 1 == year and is_out(record.month, house))
}

spec fn Entry.is_true_of(self, house: House, year: Int) -> Bool {
  opaque

  book = house.books.get(@id) else return false
  records = shown(book, year, house)
  last = records.last() else return false
  @figures.is_total_of(records.map(record => record.figures))
    and (@readers, @sold) == (@figures.readers, @figures.sold)
    and @in_shops == last.copies.in_shops
}

spec fn Entry.is_fair_to_age(self, house: House, year: Int) -> Bool {
  opaque

  book = house.books.get(@id) else return false
  @stamp.is_fair_to_age(book, shown(book, year, house))
}

// Returns the books that traded in a year, with the most read first.
pub fn ranking(house: House, year: Int) -> List<Entry> {
  // There's nothing for a year until it or the game has ended, and then no book is left out.
  claim if not house.is_over() and year > house.month / 12 { result.is_empty() }
  claim every entry in result { entry.is_true_of(house, year) }
  claim every entry in result { entry.stamp.is_fair_to_readers(entry.readers, entry.sold) }
  claim every entry in result { entry.is_fair_to_age(house, year) }
  claim every id, book in house.books {
    shown(book, year, house).is_empty() or any entry in result { entry.id == id }
  }

  claim every i in 1..result.size { result[i - 1].figures.readers >= result[i].figures.readers }

  var entries = List<Entry>()
  for id in 0..house.books.size {
    invariant every done in 0..id {
      shown(house.books[done], year, house).is_empty() or any entry in entries { entry.id == done }
    }

    if entry_for(house, id, year) is some(entry) { entries.push(entry) }
  }

  entries.sorted_by(entry => -entry.figures.readers)
}

fn entry_for(house: House, id: Int, year: Int) -> Entry? {
  require 0 <= id < house.books.size
  claim (result is none) == shown(house.books[id], year, house).is_empty()
  claim if result is some(entry) { entry.id == id and entry.is_true_of(house, year) }
  claim if result is some(entry) { entry.is_fair_to_age(house, year) }

  book = house.books[id]
  until = revealed_until(house)
  records = book.history.filter(record => record.month / 12 + 1 == year and record.month < until)
  prove records == shown(book, year, house)

  last = try records.last()
  total = figures.total(records.map(record => record.figures))
  Entry {
    id,
    title: book.title(),
    figures: total,
    readers: total.readers,
    sold: total.sold,
    in_shops: last.copies.in_shops,
    stamp: judge(book, records, total),
  }
}
