// Which price the readers go by, in new games and in those that were saved under the old rule.
import json
import ./choices { CoverPrice }
import ./diary { Diary }
import ./helpers/games { dear_july, echo_seed, hit_seed, months, old_save, play, play_save }
import ./helpers/players { Player }
import ./house { House, Move }
import ./knowledge

// The first novel's readers from July to December, and the cash.
fn year_end(house: House) -> (List<Int>, Int) {
  known = knowledge.known_months(house, house.books[0]).filter(it => it.month >= 6)
  (known.filter_map(it => it.readers.map(count => Int(count))), house.cash)
}

test "copies that were sent at £15 keep their readers away after the price comes down" {
  expect year_end(play(echo_seed, dear_july())) == ([253, 187, 168, 137, 139, 148], 667_488)
}

test "a cut brings no readers to shelves that are full of older copies" {
  moves = [Move.print(0, :medium)] + months(3) + [Move.reprice(0, :bargain)] + months(5)
  expect year_end(play(echo_seed, moves)) == ([408, 299, 274, 227, 224, 244], 914_773)
}

test "each shop reaches its dearer copies in its own time" {
  july = [Move.reprice(0, :premium), Move.print(0, :tiny)]
  until_september = [Move.print(0, :small)] + months(2) + july + months(2)
  accounts = play(echo_seed, until_september).books[0].stock.accounts
  expect accounts.count(account => account.oldest_cover() == :premium) == 6
  expect year_end(play(echo_seed, until_september + months(4)))
    == ([408, 299, 241, 180, 153, 155], 895_294)
}

test "an old save's readers go by the price of the day, wherever it stopped" {
  shuffle: Str? = each(none, "original", "fair")
  stop = each(0..=dear_july().size)
  var diary = json.decode<Diary>(old_save(echo_seed, dear_july()[..stop], shuffle: shuffle))
  for move in dear_july()[stop..] {
    diary.moves.extend([move, Move.reprice(0, :bargain)])
    diary.undo()
    diary = json.decode<Diary>(json.encode(diary))
  }

  expect year_end(diary.replay()) == ([253, 299, 274, 227, 224, 244], 1_217_994)
}

test "an old save of a whole game, with new prices every month, ends as it did then" {
  var house = House(hit_seed, price_rule: :of_the_day), moves = List<Move>()
  while not house.is_over() {
    for id in 0..house.books.size {
      move = Move.reprice(id, CoverPrice.all[(house.month + id) % 3])
      house.play(move)
      moves.push(move)
    }

    moves.append(Player.wary.take_turn(edit house))
  }

  // The books, cash and readers are as the last version with the old rule gave them.
  opened = play_save(old_save(hit_seed, moves))
  readers = opened.books.sum(book => book.history.sum(record => record.figures.readers))
  expect (opened.books.size, opened.cash, readers) == (14, 15_029_219, 120_668)
}

test "a whole game that sells nothing for good ends as it did before it could" {
  house = play(hit_seed, Player.wary.moves(hit_seed))
  expect (house.books.size, house.cash) == (14, 13_132_616)
  expect knowledge.known_totals(house) == knowledge.KnownTotals { readers: 129_969, sold: 104_045 }
  expect knowledge.final_valuation(house)?.worth() == 16_476_320
}

test "a number deals the same books under either rule, and at one price they sell the same" {
  moves = Player.wary.moves(hit_seed)
  expect play(hit_seed, moves).books == play_save(old_save(hit_seed, moves)).books
}
