import test_tabs { BrowserTab, css }
import ../keeping/frozen { FrozenPages }
import ./helpers { alone_earning, begin, click_all, deny_costs, give_figure, heading }

with test_tabs, FrozenPages = helpers.NoneFrozen {}

fn asked_roughly() -> BrowserTab {
  tab = begin()
  click_all(tab, ["Income", "Pay from work", "Continue"])
  tab
}

fn income(tab: BrowserTab) -> Text { tab.texts(css("[data-program=fare] .income")).join("") }

test "each range button records the range that it shows" {
  offered: List<Text> = [
    "$0–$250", "$250–$500", "$500–$1,000", "$1,000–$1,500", "$1,500–$2,000", "$2,000–$2,500",
    "$2,500–$3,500", "$3,500–$5,000", "$5,000 or more",
  ]
  tab = asked_roughly()
  expect tab.texts(css(".bands b")) == offered
  for band in offered {
    tab.click("{band} a month")
    expect income(tab) == band
    tab.click("Undo")
  }
}

test "each range button says about how much that is a week" {
  expect asked_roughly().texts(css(".bands small"))
    == [
      "$0–$57", "$58–$115", "$116–$230", "$231–$346", "$347–$461", "$462–$576", "$577–$807",
      "$808–$1,153", "$1,154 or more",
    ].map(weekly => "≈ {weekly} a week")
}

test "an exact figure is recorded as a sum a month, however often it's paid" {
  (period, monthly) = each(
    ("a month", "$1,200"),
    ("a week", "$5,200"),
    ("every two weeks", "$2,600"),
    ("a year", "$100"),
  )
  tab = alone_earning("$1,500–$2,000")
  tab.type("How often", period)
  give_figure(tab, "1,200")
  expect income(tab) == monthly
}

test "a range of one's own is by the month at first, and is exact if its ends are the same" {
  (to, shown, next) = each(
    ("1700", "$1,680–$1,700", "Exactly how much is your pay?"),
    ("1680", "$1,680", "That’s all we need to ask."),
  )
  tab = asked_roughly()
  tab.click("Give my own range")
  tab.type("From", "1680")
  tab.type("To", to)
  tab.click("Use this range")
  deny_costs(tab)
  expect income(tab) == shown and heading(tab) == next
}

test "the largest figure that can be typed is screened like any other" {
  tab = alone_earning("$1,500–$2,000")
  tab.type("How often", "a week")
  give_figure(tab, "999,999,999.99")
  tab.reload()
  expect income(tab) == "$4,333,333,333.29"
  expect tab.count(css(".verdict", text: "Unlikely")) == 6
}
