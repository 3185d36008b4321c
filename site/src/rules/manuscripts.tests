expect round_in(3) is none and round_in(4) == 0 and round_in(7) == 0 and round_in(8) == 1
expect round_in(55) == 12 and round_in(56) is none
expect next_round_after(4) == 8 and next_round_after(7) == 8 and next_round_after(52) is none

fn all_offers(seed: Int) -> List<Manuscript> {
  List.filled_by(round_count, round => round).flat_map(round => offers(seed, round))
}

test "no manuscript is offered twice in a game" {
  titles = all_offers(each(0..20)).map(offer => offer.work.title)
  expect Set.of(titles).size == 39
}

test "a rave is a good sign, but no promise" {
  pile = List.filled_by(40, seed => seed).flat_map(seed => all_offers(seed))
  hit_rates = Verdict.all.map(verdict => {
    alike = pile.filter(offer => offer.verdict == verdict)
    100 * alike.count(offer => offer.appeal.swell > 0) / alike.size
  })

  expect hit_rates[0] < hit_rates[1] < hit_rates[2] < 70
}

test "the first manuscript's genre doesn't say whether the first novel is a hit" {
  genre = Genre.all[each(0..7)]
  seeds = List.filled_by(200, seed => seed).filter(seed => offers(seed, 0)[0].work.genre == genre)
  expect 0 < seeds.count(seed => first_novel(seed).appeal.swell > 0) < seeds.size
}
