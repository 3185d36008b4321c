// Moves that a test can generate at random, and that always name one of the house's books.
import ../choices { CoverPrice, PrintRun, Publicity }
import ../house { Move }
import ../manuscripts { Fame }

// Books are picked from the end of the list, so that every pick names one.
pub type Pick = Int where 0 <= it <= 5

pub type Step =
  | print(Pick, PrintRun)
  | promote(Pick, Publicity)
  | reprice(Pick, CoverPrice)
  | pulp(Pick, u8)
  | sell_firm(Pick)
  | remainder(Pick, u8)
  | sign(Fame)

pub fn Step.move(self, book_count: Int) -> Move {
  last = book_count - 1
  match self {
    :print(pick, run) => :print(last - pick % book_count, run)
    :promote(pick, publicity) => :promote(last - pick % book_count, publicity)
    :reprice(pick, price) => :reprice(last - pick % book_count, price)
    :pulp(pick, copies) => :pulp(last - pick % book_count, copies)
    :sell_firm(pick) => :sell_firm(last - pick % book_count)
    :remainder(pick, copies) => :remainder(last - pick % book_count, copies)
    :sign(fame) => :sign(fame)
  }
}
