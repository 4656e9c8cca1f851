// Whole interviews that have other income in them. The sums were worked out by hand.
import test_tabs { BrowserTab, css }
import ../frozen { FrozenPages }
import ./helpers {
  about_care, add, begin, click_all, deny_costs, finished, give_exactly, give_figure, heading,
  standings,
}

with test_tabs, FrozenPages = helpers.NoneFrozen {}

fn tick_other(tab: BrowserTab) { click_all(tab, ["Income", "Other income", "Continue"]) }

test "$3,000 of alimony is over every limit" {
  tab = begin()
  tick_other(tab)
  expect heading(tab) == "Roughly how much is your other income each month?"
  give_exactly(tab, "3,000")
  expect heading(tab) == finished and tab.count(css(".verdict", text: "Unlikely")) == 6
}

test "the exact other income is asked for in a close call, and a cent decides it" {
  (figure, verdict) = each(("$1,120", "Likely"), ("$1,120.01", "Unlikely"))
  tab = begin()
  tick_other(tab)
  tab.click("$1,000–$1,500 a month")
  expect heading(tab) == "Exactly how much is your other income?"
  give_figure(tab, figure)
  expect heading(tab) == finished and standings(tab).has("Family Boost: {verdict} on {figure}")
}

test "other income that she isn't sure of leaves every program undecided" {
  tab = begin()
  click_all(tab, ["Income", "Not sure: Other income", "Continue"])
  deny_costs(tab)
  expect heading(tab) == finished and tab.count(css(".verdict", text: "Undecided")) == 6
}

test "other income isn't pay, so child care doesn't come off it, and isn't asked about" {
  tab = begin()
  add(tab, "Mia", "Child or stepchild", age: "Under 14")
  tick_other(tab)
  give_exactly(tab, "1,600")
  while heading(tab) != finished {
    expect heading(tab) != about_care
    tab.click("None of these")
  }

  expect standings(tab).has("Family Boost: Unlikely on $1,600")
  expect tab.texts(css(".board [data-program=boost] .limit")) == ["$1,530"]
}
