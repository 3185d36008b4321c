// Reads a sum as it's shown, with or without its pence. It may end a sentence.
pub fn read_pence(sum: Text) -> Int {
  figure = sum.strip_suffix(".") else sum
  digits = figure.replace("−", "-").replace("£", "").replace(",", "").replace(".", "")
  number = digits.to_int() else panic("not a sum")
  if figure.contains(".") { number } else { 100 * number }
}

test read_pence {
  "£10,223"    => 1_022_300
  "−£1,414.77" => -141_477
  "−£0.05"     => -5
  "£1,691."    => 169_100
}
