// The price lists that the player chooses from.
import ./calendar { selling_up_month }
import ./units { Copies, Month, Pence }

pub table PrintRun | copies: Copies | unit_cost: Pence | months: Month {
  tiny             | 400            | 390              | 1
  small            | 1000           | 300              | 2
  medium           | 2500           | 235              | 3
  large            | 5000           | 190              | 4
  huge             | 10_000         | 160              | 5
}

// Large printings are cheaper per copy but arrive late.
claim every small: PrintRun {
  every large: PrintRun {
    if large.copies > small.copies {
      large.unit_cost < small.unit_cost and large.months > small.months
    }
  }
}

pub fn PrintRun.cost(self) -> Pence { @copies * @unit_cost }

pub data Printing { run: PrintRun, ordered_in: Month }

// A printing is ordered as one month begins, and delivered as this one ends.
pub fn Printing.due(self) -> Month { @ordered_in + @run.months - 1 }

// `boost` is the percentage of readers that it adds.
pub table Publicity | label: Str    | cost: Pence | boost: Int {
  reviews           | "Reviews"     | 40_000      | 20
  tour              | "Author tour" | 150_000     | 45
  posters           | "Posters"     | 500_000     | 90
}

pub const campaign_months = 3

// Only the months in which the book is on sale count, so a campaign can wait for a launch.
pub data Campaign { publicity: Publicity, months_left: Int = campaign_months }

// `pull` is the percentage of the usual readers who will pay that much.
pub table CoverPrice | pence: Pence | pull: Int {
  bargain            | 1000         | 135
  standard           | 1200         | 100
  premium            | 1500         | 62
}

// Which price a shop's readers go by. A game keeps the rule that it began with, and the price of
// the day is only for finishing the games that were saved before copies carried a price.
pub type PriceRule = of_the_day | on_the_copy

// What a shop agrees to when it's sent a copy. It can never send back one that it bought firm, and
// gets `extra_discount` more points off the cover price for that.
pub table Terms  | extra_discount: Int {
  sale_or_return | 0
  firm           | 5
}

pub const firm_months = 6

// The last month of a firm sale whose orders begin in `start`.
pub fn last_firm_month(start: Month) -> Month { min(start + firm_months, selling_up_month) - 1 }

// A dealer pays this for each remaindered copy. His cheap copies then take one reader in four.
pub const remainder_price: Pence = 100
pub const remainder_months = 6

pub data Remainder { month: Month, copies: Copies }
