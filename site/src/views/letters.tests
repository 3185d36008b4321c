import ../rules/helpers/players { established }
import ../rules/helpers/secrets { is_hit }
import ../rules/helpers/steps { Step }
import ./helpers/money { read_pence }

test "the critic is right more often than not, but far from always" {
  right = List.filled_by(100, seed => seed).count(seed => {
    book = House(seed).books[0]
    letter = review(book, opening_month) else panic("no review")
    praise.any(remark => letter.text.ends_with(remark)) == is_hit(book)
  })

  expect 55 <= right <= 85
}

test "the bookkeeper accounts for all of a month's cash, but for what the player chose to spend" (
  months: [[Step; 4]; 6],
) {
  var house = copy established
  for steps in months {
    var unexplained = -house.cash
    for move in steps.map(step => step.move(house.books.size)) {
      before = house.cash
      house.play(move) catch _ {}
      unexplained += max(0, before - house.cash)
    }

    house.play(:end_month)
    if house.is_over() { return }
    letter = from_bookkeeper(house).text
    sums = letter.words().list().filter(word => word.starts_with("£")).map(sum => read_pence(sum))
    unexplained += house.cash - (sums[0] - sums[1] - sums[2] + sums[3..].sum())

    // The takings, the refunds and the bills are each rounded to the pound.
    expect unexplained.abs() <= 150 and not sums[3..].has(0)
  }
}
