import ../rules/secrets { is_hit }

test "the critic is right more often than not, but far from always" {
  right = List.filled_by(100, seed => seed).count(seed => {
    book = House(seed).books[0]
    letter = review(book, opening_month) else panic("no review")
    praise.any(remark => letter.text.ends_with(remark)) == is_hit(book)
  })

  expect 55 <= right <= 85
}
