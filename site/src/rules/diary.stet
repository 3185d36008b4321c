// A game is saved as its seed and its moves, and is rebuilt by playing them again. So no saved
// text, however it was edited, can produce a house that breaks the rules.
import json { Json }
import ./choices { PriceRule }
import ./house { House, Move }
import ./manuscripts { Shuffle }

pub type Seed = Int where 1 <= it <= 99_999, "Choose a number from 1 to 99999."

// A save that names no shuffle or no price rule is from before there was a choice, so the defaults
// are the old ways.
pub type Diary {
  pub seed: Seed,
  pub moves: List<Move> = [],
  shuffle: Shuffle = :original,
  price_rule: PriceRule = :of_the_day,
}

pub Diary is Json

pub fn Diary.new(seed: Seed, moves: [Move] = []) -> Diary {
  Diary { seed, moves, shuffle: :fair, price_rule: :on_the_copy }
}

pub fn Diary.replay(self) -> House {
  claim result.price_rule == @price_rule

  var house = House(@seed, shuffle: @shuffle, price_rule: @price_rule)

  // A move can be refused here if two tabs made it at once, and then it changes nothing.
  for move in @moves {
    house.play(move) catch _ {}
  }

  house
}

// Returns the position of this month's latest decision. A visit can't be taken back, because the
// player can't forget what they saw.
pub fn Diary.last_decision(self) -> Int? {
  at = try @moves.find_last_where(move => move is not :visit(_))
  if @moves[at] is :end_month { none } else { at }
}

pub fn Diary.undo(edit self) {
  // Undo is no way to peek. It takes back no visit, and nothing from a month that has ended.
  claim @seed == old @seed and @shuffle == old @shuffle and @price_rule == old @price_rule
  claim @moves == old @moves or any at in 0..old @moves.size {
    @moves == (old @moves).without(at)
      and (old @moves)[at] is not :visit(_)
      and not (old @moves)[at..].has(:end_month)
  }

  if @last_decision() is some(at) { _ = @moves.remove(at) }
}

test "undo passes over a visit, and stops at the start of the month" {
  var diary = Diary(1, moves: [:print(0, :tiny), :end_month, :sign(:unknown), :visit(:owl)])
  diary.undo()
  diary.undo()
  expect diary.moves == [:print(0, :tiny), :end_month, :visit(:owl)]
}
