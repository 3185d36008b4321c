// The geometry of a chart. It's drawn in months across and copies up, and the browser stretches it.
import ../rules/knowledge { KnownMonth }
import ../rules/units { Month }

// The chart covers the months from `from` up to but not including `until`. It reaches `top` copies
// above the axis and `depth` below it, with a grid line at every `step`.
pub data Frame { from: Month, until: Month, top: Int, depth: Int, step: Int }

pub fn Frame.around(months: [KnownMonth], from: Month, until: Month) -> Frame {
  highest = months.map(it => max(it.ordered, it.readers else 0)).max() else 0
  lowest = months.map(it => it.returned).max() else 0
  step = round_up(max(highest + lowest, 50).ceil_div(5))
  Frame { from, until, step, top: max(highest + step / 3, step), depth: lowest + step / 5 }
}

// Returns the first of 1, 2, 5, 10, 20, 50 and so on that's at least `least`.
fn round_up(least: Int) -> Int {
  var power = 1
  loop {
    for digit in [1, 2, 5] {
      if digit * power >= least { return digit * power }
    }

    power *= 10
  }
}

expect [10, 11, 21, 500, 501].map(round_up) == [10, 20, 50, 500, 1000]

pub fn Frame.width(self) -> Int { @until - @from }

pub fn Frame.view_box(self) -> Text { "{@from} {-@top} {@width()} {@top + @depth}" }

pub fn Frame.percent_across(self, month: F64) -> F64 {
  100.0 * (month - F64(@from)) / F64(@width())
}

pub fn Frame.percent_down(self, copies: Int) -> F64 {
  100.0 * F64(@top - copies) / F64(@top + @depth)
}

pub fn Frame.month_at(self, fraction: F64) -> Month {
  @from + (fraction * F64(@width())).floor().to_int_clamped(0, @width() - 1)
}

pub fn Frame.grid_levels(self) -> List<Int> {
  below = @depth / @step
  List.filled_by(below + 1 + @top / @step, i => (i - below) * @step)
}

// A line through the middle of each month, which runs level to the edges of the first and last.
pub fn line(values: [(Month, Int)]) -> Text {
  (some(first), some(last)) = (values.first(), values.last()) else return ""
  middles = values.map(((month, copies)) => "{month}.5,{-copies}").join(" ")
  "{first.0},{-first.1} {middles} {last.0 + 1},{-last.1}"
}

pub fn area(values: [(Month, Int)]) -> Text {
  (some(first), some(last)) = (values.first(), values.last()) else return ""
  "{first.0},0 {line(values)} {last.0 + 1},0"
}

expect area([(3, 10), (4, 25)]) == "3,0 3,-10 3.5,-10 4.5,-25 5,-25 5,0"
expect area([]) == ""
