import ./units { Month }

pub const years = 5

// The player takes over in May, four months after the first novel went to the printer.
pub const opening_month: Month = 4
pub const closing_month: Month = years * 12

// From July of the last year, the trade knows that the house is for sale, and buys nothing for
// good.
pub const selling_up_month: Month = closing_month - 6

// `trade` is how busy the shops are, as a percentage of an ordinary month.
pub table MonthOfYear | label: Str  | trade: Int {
  january             | "January"   | 85
  february            | "February"  | 90
  march               | "March"     | 95
  april               | "April"     | 95
  may                 | "May"       | 95
  june                | "June"      | 95
  july                | "July"      | 100
  august              | "August"    | 90
  september           | "September" | 95
  october             | "October"   | 100
  november            | "November"  | 115
  december            | "December"  | 145
}

pub fn month_of_year(month: Month) -> MonthOfYear { MonthOfYear.all[month % 12] }

// Years are counted from 1.
pub fn year_of(month: Month) -> Int { month / 12 + 1 }

expect month_of_year(23) == :december and year_of(23) == 2 and year_of(24) == 3
