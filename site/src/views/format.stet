import ../rules/calendar { month_of_year, year_of }
import ../rules/units { Month }

// Rounds to the nearest pound.
pub fn pounds(pence: Int) -> Text {
  whole = (pence.abs() + 50) / 100
  "{if pence < 0 and whole > 0 { "−" } else { "" }}£{whole.with_commas()}"
}

// Use this for amounts that are shown with their total, since rounded ones may not add up to it.
pub fn exact_pounds(pence: Int) -> Text {
  size = pence.abs()
  "{if pence < 0 { "−" } else { "" }}£{(size / 100).with_commas()}.{(size % 100).zero_pad(2)}"
}

pub fn copies(count: Int) -> Text {
  "{count.with_commas()} {if count == 1 { "copy" } else { "copies" }}"
}

// Puts commas in a table's cell, if it holds a number.
pub fn grouped(cell: Str) -> Text { cell.to_int()?.with_commas() else cell }

pub fn month_name(month: Month) -> Text { month_of_year(month).label }

pub fn short_month(month: Month) -> Text { month_name(month).first_bytes(3) }

pub fn date(month: Month) -> Text { "{month_name(month)}, year {year_of(month)}" }

expect pounds(123_450) == "£1,235" and pounds(-149) == "−£1" and pounds(-49) == "£0"
expect exact_pounds(123_405) == "£1,234.05" and exact_pounds(0) == "£0.00"
expect exact_pounds(-5) == "−£0.05" and exact_pounds(-12_345_678) == "−£123,456.78"
expect copies(1) == "1 copy" and copies(2500) == "2,500 copies"
expect date(12) == "January, year 2"
