// What the player learns by visiting a shop.
import ./book { Book }
import ./figures { Figures }
import ./house { House }
import ./shops { Shop }
import ./units { Copies }

// A bookseller doesn't count the readers who are turned away, but remembers when the pile ran out.
pub table Supply | remark: Str {
  lasted         | "We had enough."
  gone_late      | "They nearly lasted the month."
  gone_midway    | "Gone in a fortnight or so."
  gone_early     | "Gone in a week!"
  absent         | "We had none to sell."
}

pub data Sighting { title: Text, sold: Copies, on_shelf: Copies, supply: Supply }

// Returns last month at the shop, for each book that was on sale.
pub fn sightings(house: House, shop: Shop) -> List<Sighting> {
  claim if house.visited != shop { result.is_empty() }

  // The sales and shelves that it shows are that shop's.
  claim every seen in result {
    any book in house.books {
      seen.sold == book.latest[shop.id()].sold
        and seen.on_shelf == book.stock.accounts[shop.id()].on_shelf
    }
  }

  if house.visited != shop { return [] }
  on_sale = house.books.filter(book => book.age_in(house.month - 1) is not none)
  on_sale.reversed().map(book => sighting(book, shop))
}

fn sighting(book: Book, shop: Shop) -> Sighting {
  month = book.latest[shop.id()]
  on_shelf = book.stock.accounts[shop.id()].on_shelf
  Sighting { title: book.title(), sold: month.sold, on_shelf, supply: supply(month, on_shelf) }
}

fn supply(month: Figures, on_shelf: Copies) -> Supply {
  if on_shelf > 0 { return :lasted }
  if month.sold == 0 { return :absent }
  days = 30 * month.sold / month.readers
  if days < 10 { :gone_early } else if days < 20 { :gone_midway } else { :gone_late }
}

expect [0, 5, 15, 25].map(sold => supply(Figures { readers: 30, sold }, 0))
  == [:absent, :gone_early, :gone_midway, :gone_late]

expect supply(Figures { readers: 0, sold: 0 }, 3) == :lasted
