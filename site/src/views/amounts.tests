import test_tabs { BrowserTab, css }
import ./helpers { begin, click_all }

with test_tabs

fn asked_roughly() -> BrowserTab {
  tab = begin()
  click_all(tab, ["Income", "Pay from work", "Continue"])
  tab
}

test "each range button records the range that it shows" {
  offered: List<Text> = [
    "$0–$250", "$250–$500", "$500–$1,000", "$1,000–$1,500", "$1,500–$2,000", "$2,000–$2,500",
    "$2,500–$3,500", "$3,500–$5,000", "$5,000 or more",
  ]
  tab = asked_roughly()
  expect tab.texts(css(".bands b")) == offered
  for band in offered {
    tab.click("{band} a month")
    expect tab.texts(css("[data-program=fare] .income")) == [band]
    tab.click("Undo")
  }
}

test "each range button says about how much that is a week" {
  expect asked_roughly().texts(css(".bands small"))
    == [
      "$0–$60", "$60–$115", "$115–$230", "$230–$345", "$345–$460", "$460–$575", "$575–$810",
      "$810–$1,155", "$1,155 or more",
    ].map(weekly => "≈ {weekly} a week")
}
