// What the agents offer, and the hidden appeal that a game's seed gives each book.
import random
import ./calendar { opening_month }
import ./genres { Genre }
import ./readers { Appeal }
import ./shops { Shop }
import ./slush_pile { Work }
import ./units { Copies, Month, Pence }

// `reach` is what such an author's book usually sells in its first month, across all the shops.
pub table Fame | label: Str        | advance: Pence | reach: Copies {
  unknown      | "First book"      | 150_000        | 250
  known        | "Has a following" | 700_000        | 600
  famous       | "Household name"  | 2_800_000      | 1600
}

// What the publisher's own reader makes of a manuscript. She's right more often than not.
pub table Verdict | label: Str {
  cool            | "I finished it, eventually."
  warm            | "Sound work. It will find some friends."
  rave            | "I missed my stop reading it."
}

pub type Manuscript {
  pub work: Work,
  pub fame: Fame,
  pub advance: Pence,
  pub verdict: Verdict,
  internal appeal: Appeal,
}

// The critic's opinion is a hint at the appeal, and is meant to be.
pub fn Manuscript.is_praised(self) -> Bool { @appeal.is_praised() }

const months_between_rounds = 4
const round_count = 13

// Agents send three manuscripts every four months, until it's too late to publish them.
pub fn round_in(month: Month) -> Int? {
  round = (month - opening_month).floor_div(months_between_rounds)
  if 0 <= round < round_count { round } else { none }
}

pub fn next_round_after(month: Month) -> Month? {
  next = month + months_between_rounds - (month - opening_month).floor_mod(months_between_rounds)
  if round_in(next) is none { none } else { next }
}

// The first novel takes its luck from stream 0 of the game's seed, and each round from the next
// one. The pile needs a stream to itself, or its order would give away whichever it shared with.
// The original shuffle does share one, and is only for finishing the games that were saved with it.
pub table Shuffle | stream: Int {
  original        | 0
  fair            | round_count + 1
}

// Returns one manuscript for each level of fame.
pub fn offers(seed: Int, round: Int, shuffle: Shuffle = :fair) -> List<Manuscript> {
  claim result.size == 3 and every at, offer in result { Int(offer.fame) == at }

  var dealer = random.stream(seed, shuffle.stream), luck = random.stream(seed, round + 1)
  pile = dealer.sample(slush_pile.works, round_count * Fame.all.size)
  Fame.all.map(fame => appraise(pile[round * Fame.all.size + Int(fame)], fame, edit luck))
}

// The first novel always makes a splash. It's a toss-up whether anything follows.
pub fn first_novel(seed: Int) -> Manuscript {
  var luck = random.stream(seed, 0)
  is_hit = luck.below(2) == 0
  appeal = Appeal {
    splash: luck.between(1000, 1250),
    fade: luck.between(70, 76),
    swell: if is_hit { luck.between(900, 1400) } else { 0 },
    crest: luck.between(7, 9),
    steady: luck.between(70, 110),
    tastes: tastes(:novel, edit luck),
    seed: luck.below(1_000_000),
  }

  Manuscript { work: slush_pile.first_novel, fame: :unknown, advance: 0, verdict: :rave, appeal }
}

fn appraise(work: Work, fame: Fame, edit luck: random.Rng) -> Manuscript {
  quality = luck.between(35, 150)
  is_hit = luck.below(100) < work.genre.hit_chance
  appeal = Appeal {
    splash: fame.reach * work.genre.splash * luck.between(70, 190) / 10_000,
    fade: luck.between(55, 72),
    swell: if is_hit { fame.reach * luck.between(150, 320) / 100 } else { 0 },
    crest: luck.between(5, 9),
    steady: fame.reach * work.genre.staying_power * quality / 55_000,
    tastes: tastes(work.genre, edit luck),
    seed: luck.below(1_000_000),
  }

  impression = quality + luck.between(-35, 35) + if is_hit { 60 } else { 0 }
  advance = fame.advance * luck.between(8, 12) / 10
  Manuscript { work, fame, advance, verdict: verdict_for(impression), appeal }
}

fn verdict_for(impression: Int) -> Verdict {
  if impression < 80 { :cool } else if impression < 135 { :warm } else { :rave }
}

fn tastes(genre: Genre, edit luck: random.Rng) -> List<Int> {
  Shop.all.map(shop => luck.between(55, 145) + if shop.favourite == genre { 60 } else { 0 })
}
