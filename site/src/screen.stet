// What the player is looking at. None of this is saved.
import ./game
import ./rules/diary { Seed }
import ./rules/shops { Shop }

pub type Sheet = offers | shop(Shop) | report | ending | new_game | help

var chosen = 0

// The chosen book can vanish, when its signing is undone here or in another tab.
pub live book_id = min(@chosen, game.house.books.size - 1)
pub live book = game.house.books[@book_id]

pub var sheet: Sheet? = none

pub fn choose(id: Int) { @chosen = id }

pub fn open(next: Sheet) { @sheet = next }

pub fn close() { @sheet = none }

pub fn end_month() {
  game.play(:end_month)
  if game.house.is_over() {
    @sheet = :ending
  } else if game.house.month % 12 == 0 {
    @sheet = :report
  }
}

pub fn start_game(seed: Seed) {
  game.start(seed)
  @chosen = 0
  @sheet = none
}
