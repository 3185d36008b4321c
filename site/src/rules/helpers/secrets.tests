// Only this folder can read the hidden figures, so the page's tests get them from here.
import ../book { Book }
import ../figures
import ../house { House }

pub fn is_hit(book: Book) -> Bool { book.manuscript.appeal.swell > 0 }

pub fn readers(book: Book) -> Int { book.history.sum(record => record.figures.readers) }

pub fn copies_on_shelves(book: Book) -> Int { book.stock.whereabouts().in_shops }

pub fn copies_sold(book: Book) -> Int { book.stock.whereabouts().sold }

// Each book's readers, sales and shelves in year 2, by the month and in total.
pub fn secrets_of_year_2(house: House) -> List<Int> {
  var secrets = List<Int>()
  for book in house.books {
    records = book.history.filter(record => record.month >= 12)
    for record in records {
      secrets.extend([record.figures.readers, record.figures.sold])
      secrets.extend([record.copies.sold, record.copies.in_shops])
    }

    year = figures.total(records.map(record => record.figures))
    secrets.extend([year.readers, year.sold])
  }

  // A small number is bound to turn up by chance, and so is one that equals an open figure.
  open = house.books.flat_map(book => open_figures(book))
  secrets.filter(secret => secret > 200 and not open.has(secret))
}

fn open_figures(book: Book) -> List<Int> {
  var open: List<Int> = [book.stock.in_warehouse]
  for record in book.history {
    open.extend([record.figures.ordered, record.figures.sent, record.figures.returned])
    if record.month < 12 { open.extend([record.figures.readers, record.copies.sold]) }
  }

  open
}
