// The games that several tests start from, as lists of moves, and the ways to play them.
import json
import ../diary { Diary, Seed }
import ../house { House, Move }

// The first novel fades away in one of these games, and catches on in the other.
pub const echo_seed: Seed = 1
pub const hit_seed: Seed = 2

pub fn months(count: Int) -> List<Move> { List.filled(count, Move.end_month) }

pub fn play(seed: Seed, moves: [Move]) -> House { Diary(seed, moves: moves).replay() }

pub fn play_save(text: Str) -> House { json.decode<Diary>(text).replay() }

// The text that the game saved before it had a choice of price rule.
pub fn old_save(seed: Seed, moves: [Move], shuffle: Str? = "fair") -> Text {
  seed_and_moves = json.encode(Diary(seed, moves: moves)).cut_text(`,"shuffle"`).0
  named = if shuffle is some(name) { `,"shuffle":"` + name + `"` } else { "" }
  seed_and_moves + named + "}"
}

// The classic mistake: 5,000 copies of a novel that's already fading. With echo_seed, they reach
// the shops in August, 2,395 are sent back in November, and 3,382 are in the warehouse in January.
pub fn overprinted(months_played: Int) -> List<Move> {
  [Move.print(0, :large)] + months(months_played)
}

// Prints 2,500 more in September. With echo_seed, the bank's warning comes in March of year 2,
// which is where these moves stop.
pub fn overdrawn() -> List<Move> { overprinted(4) + [Move.print(0, :medium)] + months(6) }

// Prints 5,000 in May and again in November, and does nothing more until the given month begins.
// With hit_seed, that's enough to last the five years.
pub fn printed_twice(until_month: Int) -> List<Move> {
  november = 10
  overprinted(6) + [Move.print(0, :large)] + months(until_month - november)
}

// The same, but a new book is signed, sold firm and printed in January of year 5.
pub fn late_firm_sale(until_month: Int) -> List<Move> {
  last_january = 48
  printed_twice(last_january)
    + [Move.sign(:unknown), Move.sell_firm(1), Move.print(1, :medium)]
    + months(until_month - last_january)
}

// Prints 2,500 in May, and charges £15 in July only, which is when they're sent out.
pub fn dear_july() -> List<Move> {
  [Move.print(0, :medium)]
    + months(2)
    + [Move.reprice(0, :premium), Move.end_month, Move.reprice(0, :standard)]
    + months(5)
}
