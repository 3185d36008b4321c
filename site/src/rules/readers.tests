test "an echo only fades, and a hit swells to its crest first" {
  echo = Appeal { splash: 800, fade: 50, steady: 100 }
  hit = Appeal { ..echo, swell: 1000, crest: 2 }
  expect [0, 1, 2, 3].map(age => echo.readers_at(age)) == [900, 499, 298, 197]
  expect [0, 1, 2, 3].map(age => hit.readers_at(age)) == [900, 999, 1298, 977]
}

fn mean_readers(steady: Copies, now: Month, pull: Int) -> Int {
  var total = 0
  for seed in 0..200 {
    total += Appeal { splash: 0, fade: 0, steady, seed }.readers_by_shop(0, now, pull).sum()
  }

  (total + 100) / 200
}

test "the shops' readers add up to the book's, scaled by the season and the pull" {
  (july, december) = (6, 11)
  expect 990 <= mean_readers(1000, july, 100) <= 1010
  expect 1435 <= mean_readers(1000, december, 100) <= 1465
  expect 495 <= mean_readers(1000, july, 50) <= 505
  expect mean_readers(5, july, 100) == 5
}
