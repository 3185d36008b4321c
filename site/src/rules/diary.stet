// A game is saved as its seed and its moves, and is rebuilt by playing them again. So no saved
// text, however it was edited, can produce a house that breaks the rules.
import json { Json }
import ./house { House, Move }

pub type Seed = Int where 1 <= it <= 99_999, "Choose a number from 1 to 99999."

pub data Diary { seed: Seed, moves: List<Move> = [] }
pub Diary is Json

pub fn Diary.replay(self) -> House {
  var house = House(@seed)

  // A move can be refused here if two tabs made it at once, and then it changes nothing.
  for move in @moves {
    house.play(move) catch _ {}
  }

  house
}
