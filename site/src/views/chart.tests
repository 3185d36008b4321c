import test_tabs { css }
import ../rules/helpers/games { echo_seed, months }
import ../rules/house { Move }
import ./helpers/page { open_game, open_overprinted_echo }

with test_tabs

test "the first chart has the orders, and no trace of the readers" {
  tab = open_game(echo_seed)
  expect tab.texts(css("figcaption > span"))
    == ["April, year 1", "Ordered 2,507", "Sent 0", "Returned 0", "Readers ?"]
  expect tab.attribute(css("g.ordered polyline"), "points")
    == "1,-510 1.5,-510 2.5,-1531 3.5,-2507 4,-2507"
  expect tab.attribute(css("g.readers polyline"), "points") == ""
  expect tab.attribute(css(`.bar.sent[x="2.3"]`), "height") == "890"
  expect tab.attribute(css(`.bar.sent[x="2.3"]`), "y") == "-890"
  expect tab.count(css(".fog")) == 1
}

test "last year's readers are drawn, and this year's are still hidden" {
  tab = open_overprinted_echo(9)
  readers = tab.attribute(css("g.readers polyline"), "points") else ""
  expect readers.starts_with("1,0 1.5,0 2.5,-1210 3.5,-876 ")
    and readers.ends_with(" 11.5,-244 12,-244")
  expect tab.texts(css(".key.readers")) == ["Readers ?"]
  expect tab.attribute(css(`.bar.returned[x="11.3"]`), "height") == "2395"

  tab.press_in(css(".plot"), "left")
  expect tab.texts(css("figcaption > span"))
    == ["December, year 1", "Ordered 6", "Sent 6", "Returned 2,395", "Readers 244"]
}

test "the pointer reads the month under it, and the fog covers only the hidden months" {
  // In February of year 2, the chart spans 17 months, of which the twelfth is hidden.
  tab = open_overprinted_echo(9)
  tab.resize(1400, 1000)
  plot = tab.bounding_box(css(".plot"))
  fog = tab.bounding_box(css(".fog"))
  month = plot.width / 17.0
  expect (fog.x - plot.x - 11.0 * month).abs() < 1.0 and (fog.width - month).abs() < 1.0

  tab.point_at(css(".plot"), 6.9 * month, 20.0)
  expect tab.texts(css("figcaption > span"))
    == ["August, year 1", "Ordered 4,007", "Sent 4,007", "Returned 0", "Readers 299"]
  tab.hover(css("h1"))
  expect tab.texts(css(".when")) == ["January, year 2"]
}

test "the scale's labels stand where their copies are drawn" {
  tab = open_overprinted_echo(9)
  bar = tab.bounding_box(css(`.bar.sent[x="7.3"]`))
  label = tab.bounding_box(css(".level", text: "4,000"))
  expect (label.y + label.height / 2.0 - bar.y).abs() < 1.0
}

test "the arrow keys say what a star means, as the pointer does" {
  tab = open_game(echo_seed, moves: [:promote(0, :reviews), :end_month])
  expect tab.count(css(".promoted")) == 1
  expect tab.has_text(css("figcaption"), "★ Publicity")
  tab.press_in(css(".plot"), "left")
  expect not tab.has_text(css("figcaption"), "★ Publicity")
}

test "the chart marks each firm month, even one in which nothing was sent" {
  // In February the chart spans 17 months. May to October were firm, and December and January.
  first = [Move.sell_firm(0), Move.print(0, :medium)] + months(7)
  tab = open_game(echo_seed, moves: first + [Move.sell_firm(0)] + months(2))
  plot = tab.bounding_box(css(".plot"))
  month = plot.width / 17.0
  marks = tab.bounding_boxes(css(".plot .firm"))
  expect tab.texts(css(".plot .firm")) == ["Firm", "Firm"]
  for i, (from, width) in [(3.0, 6.0), (10.0, 2.0)] {
    expect (marks[i].x - plot.x - from * month).abs() < 1.0
    expect (marks[i].width - width * month).abs() < 1.0
  }

  for when in ["December, year 1 · Firm sale", "November, year 1", "October, year 1 · Firm sale"] {
    tab.press_in(css(".plot"), "left")
    expect tab.texts(css(".when")) == [when]
  }
}
