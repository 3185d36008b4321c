expect round_in(3) is none and round_in(4) == 0 and round_in(7) == 0 and round_in(8) == 1
expect round_in(55) == 12 and round_in(56) is none
expect next_round_after(4) == 8 and next_round_after(7) == 8 and next_round_after(52) is none

fn all_offers(seed: Int) -> List<Manuscript> {
  List.filled_by(round_count, round => round).flat_map(round => offers(seed, round))
}

test "no manuscript is offered twice in a game" {
  titles = all_offers(each(0..20)).map(offer => offer.work.title)
  expect Set.of(titles).size == 39
}

test "a rave is a good sign, but no promise" {
  pile = List.filled_by(40, seed => seed).flat_map(seed => all_offers(seed))
  hit_rates = Verdict.all.map(verdict => {
    alike = pile.filter(offer => offer.verdict == verdict)
    100 * alike.count(offer => offer.appeal.swell > 0) / alike.size
  })

  expect hit_rates[0] < hit_rates[1] < hit_rates[2] < 70
}

test "the first manuscript's genre doesn't say whether the first novel is a hit" {
  genre = Genre.all[each(0..7)]
  seeds = List.filled_by(200, seed => seed).filter(seed => offers(seed, 0)[0].work.genre == genre)
  expect 0 < seeds.count(seed => first_novel(seed).appeal.swell > 0) < seeds.size
}

// What the player can see of a manuscript, and what they can't.
fn clues(book: Manuscript) -> List<Int> { [Int(book.work.genre), book.advance, Int(book.verdict)] }

fn secrets(book: Manuscript) -> List<Int> {
  Appeal { splash, fade, swell, crest, steady, .. } = book.appeal
  [splash, fade, swell, crest, steady]
}

// Scales some figures so that multiplying two such lists, item by item, adds up to their
// correlation.
fn normalised(figures: [Int]) -> List<F64> {
  mean = F64(figures.sum()) / F64(figures.size)
  offsets = figures.map(figure => F64(figure) - mean)
  length = offsets.sum(offset => offset * offset).sqrt()
  offsets.map(offset => if length > 0.0 { offset / length } else { 0.0 })
}

// Returns each figure of a book, as it varies from game to game.
fn series(games: [List<Int>]) -> List<List<F64>> {
  List.filled_by(games[0].size, at => normalised(games.map(figures => figures[at])))
}

test "nothing that's shown of one book is a clue to the readers of another" {
  set_time_limit(120s)
  games = List.filled_by(400, seed => [first_novel(seed)] + all_offers(seed))
  shown = List.filled_by(40, book => series(games.map(books => clues(books[book]))))
  hidden = List.filled_by(40, book => series(games.map(books => secrets(books[book]))))

  // Over 400 games, chance alone gives a correlation of about 0.05.
  var giveaways = List<(Int, Int)>()
  for seen, its_clues in shown {
    for other, its_secrets in hidden {
      if seen != other and its_clues.any(clue => its_secrets.any(it => are_linked(clue, it))) {
        giveaways.push((seen, other))
      }
    }
  }

  expect giveaways == []
}

fn are_linked(first: [F64], second: [F64]) -> Bool {
  var correlation = 0.0
  for game, figure in first { correlation += figure * second[game] }
  correlation.abs() > 0.3
}
