// Reading the sums of money that the page shows.
import test_tabs { BrowserTab, css }

// Reads a sum as it's shown, with or without its pence. It may end a sentence.
pub fn read_pence(sum: Text) -> Int {
  figure = sum.strip_suffix(".") else sum
  digits = figure.replace("−", "-").replace("£", "").replace(",", "").replace(".", "")
  number = digits.to_int() else panic("not a sum")
  if figure.contains(".") { number } else { 100 * number }
}

test read_pence {
  "£10,223"    => 1_022_300
  "−£1,414.77" => -141_477
  "−£0.05"     => -5
  "£1,691."    => 169_100
}

// Returns the last line, which has to be the sum of the others.
pub fn checked_total(tab: BrowserTab, lines: Str) -> Int {
  amounts = tab.texts(css(lines)).map(read_pence)
  total = amounts.last() else panic("no lines")
  expect amounts[..amounts.size - 1].sum() == total
  total
}

// Each amount has to fit its place, and be clear of every label and every other amount.
pub fn expect_legible(tab: BrowserTab, list: Str) {
  expect tab.texts(css("{list} dd")).any(amount => read_pence(amount).abs() >= 10_000_000)
  expect not tab.overflows_horizontally(css("dialog, {list}, {list} *"))
  boxes = tab.bounding_boxes(css("{list} dt, {list} dd"))
  for at, box in boxes { expect not boxes[..at].any(other => other.overlaps(box)) }
}
