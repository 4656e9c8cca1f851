import test_tabs { css }
import ../keeping/frozen { FrozenPages }
import ./helpers { alone_earning, begin, click_all, deny_costs, give_figure, open_example }

with test_tabs, FrozenPages = helpers.NoneFrozen {}

test "nothing is settled before the first answer" {
  tab = begin()
  tab.click("Income")
  expect tab.is_visible("0 of 6 programs settled")
  expect tab.count(css(".income", text: "not known yet")) == 6
}

test "the board settles programs as the income narrows" {
  tab = alone_earning("$1,500–$2,000")
  expect tab.is_visible("2 of 6 programs settled")
  expect tab.texts(css(".limit")) == ["$1,680", "$1,960", "$1,790", "$1,830", "$1,120", "$2,540"]
  expect tab.count(css(".income", text: "$1,500–$2,000")) == 6
  give_figure(tab, "1790")
  expect tab.texts(css(".verdict"))
    == ["Unlikely", "Likely", "Likely", "Likely", "Unlikely", "Likely"]
}

test "a gauge draws the range to scale, across the limit's mark" {
  tab = alone_earning("$1,500–$2,000")
  tab.reload()  // A band that has just changed is still sliding into place.
  track = tab.bounding_box(css("[data-program=pantry] .track"))
  band = tab.bounding_box(css("[data-program=pantry] .band"))
  mark = tab.bounding_box(css("[data-program=pantry] .mark"))

  // The mark stands for $1,680, and the band's rounded ends add 5 pixels each.
  per_dollar = (mark.x + mark.width / 2.0 - track.x) / 1680.0
  expect (band.x + 5.0 - track.x - 1500.0 * per_dollar).abs() < 1.0
  expect (band.width - 10.0 - 500.0 * per_dollar).abs() < 1.0
}

test "the board names each program's own people" {
  tab = open_example()
  tab.click("Income")
  expect tab.texts(css("[data-program=clinic] small")) == ["You, Lily, Marco, Nina"]
}

test "the range is kept when there's no exact figure" {
  tab = alone_earning("$1,500–$2,000")
  tab.click("I don’t have it")
  expect tab.is_visible("2 of 6 programs settled") and tab.is_visible("See my results")
  expect tab.count(css(".income", text: "$1,500–$2,000")) == 6
}

test "not knowing which incomes there are settles nothing" {
  tab = begin()
  click_all(tab, ["Income", "I don’t know"])
  deny_costs(tab)
  expect tab.is_visible("0 of 6 programs settled") and tab.is_visible("See my results")
}

test "an income with no upper end is drawn to the end of its gauge" {
  tab = begin()
  tab.click("Income")
  track = tab.bounding_box(css("[data-program=pantry] .track"))
  band = tab.bounding_box(css("[data-program=pantry] .band"))
  expect band.x <= track.x and band.x + band.width >= track.x + track.width
}

test "a gauge draws the income after costs" {
  tab = open_example()
  track = tab.bounding_box(css("article[data-program=pantry] .track"))
  band = tab.bounding_box(css("article[data-program=pantry] .band"))

  // The limit of $3,450 is halfway along, and the band is for $2,220–$3,070.
  per_dollar = track.width / 2.0 / 3450.0
  expect (band.x + 5.0 - track.x - 2220.0 * per_dollar).abs() < 1.0
  expect (band.width - 10.0 - 850.0 * per_dollar).abs() < 1.0
}
