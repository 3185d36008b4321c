// The true readership of a book, which neither the shops nor the player can see.
import random
import ./calendar { month_of_year }
import ./shops { Shop }
import ./units { Copies, Month }

// A readership is the sum of three things: a splash that fades, a swell of word of mouth that only
// a hit has, and a steady trickle. Each is measured in readers a month.
pub data Appeal {
  splash: Copies,

  // The percentage of the splash that's left a month later.
  fade: Int,
  swell: Copies = 0,

  // The age in months at which the swell is highest.
  crest: Month = 1,
  steady: Copies,

  // How much each shop's customers like the book, as a percentage.
  tastes: List<Int> = List.filled(Shop.all.size, 100),
  seed: Int = 0,
}

const swell_fade = 78
const steady_fade = 99

fn faded(readers: Copies, percent_kept: Int, months: Int) -> Copies {
  // Counting in thousandths keeps a small readership from being rounded away.
  var left = readers * 1000
  for _ in 0..months { left = left * percent_kept / 100 }
  left / 1000
}

pub fn Appeal.steady_at(self, age: Month) -> Copies { faded(@steady, steady_fade, age) }

fn Appeal.swell_at(self, age: Month) -> Copies {
  if age < @crest { @swell * age / @crest } else { faded(@swell, swell_fade, age - @crest) }
}

// `age` is 0 in the book's first month on the shelves.
pub fn Appeal.readers_at(self, age: Month) -> Copies {
  faded(@splash, @fade, age) + @swell_at(age) + @steady_at(age)
}

pub fn Appeal.is_catching_on(self, age: Month) -> Bool { @swell > 0 and age < @crest }

pub fn Appeal.is_riding_high(self, age: Month) -> Bool { @swell_at(age) * 2 > @swell }

// The critics praise seven hits in ten, and three in ten of the rest.
pub fn Appeal.is_praised(self) -> Bool {
  @seed % 10 < if @swell > 0 { 7 } else { 3 }
}

// Returns how many people come into each shop for the book. `pull` is the effect of its price and
// publicity, as a percentage. The luck in this depends only on the book and the month.
pub fn Appeal.readers_by_shop(self, age: Month, now: Month, pull: Int) -> List<Copies> {
  readers = @readers_at(age) * month_of_year(now).trade * pull / 10_000
  weights = Shop.all.map(shop => shop.share * @tastes[shop.id()])
  whole = weights.sum() * 100

  // Rounding up by chance gives a small shop its occasional reader.
  var luck = random.stream(@seed, now)
  weights.map(
    weight => Copies((readers * weight * luck.between(75, 125) + luck.below(whole)) / whole)
  )
}
