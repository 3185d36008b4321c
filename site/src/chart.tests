import test_tabs { css }
import ./playing { echo_seed, open_game, open_overprinted_echo }

with test_tabs

test "the first chart has the orders, and no trace of the readers" {
  tab = open_game(echo_seed)
  expect tab.texts(css("figcaption > span"))
    == ["April, year 1", "Ordered 2,507", "Sent 0", "Returned 0", "Readers ?"]
  expect tab.attribute(css("g.ordered polyline"), "points")
    == "1,-510 1.5,-510 2.5,-1531 3.5,-2507 4,-2507"
  expect tab.attribute(css("g.readers polyline"), "points") == ""
  expect tab.attribute(css(`.bar.sent[x="2.3"]`), "height") == "890"
  expect tab.count(css(".fog")) == 1
}

test "last year's readers are drawn, and this year's are still hidden" {
  tab = open_overprinted_echo(9)
  readers = tab.attribute(css("g.readers polyline"), "points") else ""
  expect readers.starts_with("1,0 1.5,0 2.5,-1210 3.5,-876 ")
    and readers.ends_with(" 11.5,-244 12,-244")
  expect tab.texts(css(".key.readers")) == ["Readers ?"]
  expect tab.attribute(css(`.bar.returned[x="11.3"]`), "height") == "2395"

  tab.press_in(css(".plot"), "left")
  expect tab.texts(css("figcaption > span"))
    == ["December, year 1", "Ordered 6", "Sent 6", "Returned 2,395", "Readers 244"]
}

test "the copies add up to those printed, and sales are only known to the last year's end" {
  expect open_overprinted_echo(7).texts(css(".places li")) == [
    "6,400 copies printed:",
    "993 in the warehouse",
    "2,395 in transit",
    "3,012 in shops or sold",
    "0 known to be sold",
    "0 pulped",
  ]
  expect open_overprinted_echo(9).texts(css(".places li")) == [
    "6,400 copies printed:",
    "3,383 in the warehouse",
    "3 in transit",
    "645 in shops or sold",
    "2,369 known to be sold",
    "0 pulped",
  ]
}
