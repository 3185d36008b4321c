// `splash` scales a book's first months, and `staying_power` its sales for years afterward.
// All three numbers are percentages.
pub table Genre | label: Str   | splash: Int | staying_power: Int | hit_chance: Int | habit: Str {
  novel         | "Fiction"    | 100         | 60                 | 30              | "Novels flare up and fade, unless word gets round."
  crime         | "Crime"      | 140         | 45                 | 25              | "Crime sells fast and is soon forgotten."
  romance       | "Romance"    | 125         | 35                 | 35              | "A romance often catches on, but seldom lasts."
  history       | "History"    | 75          | 140                | 15              | "History starts quietly and keeps its readers."
  nature        | "Nature"     | 60          | 170                | 15              | "Nature books sell a little every month, for years."
  cookery       | "Cookery"    | 70          | 190                | 10              | "A good cookery book never stops selling."
  children      | "Children's" | 50          | 210                | 15              | "There are always new children."
}
