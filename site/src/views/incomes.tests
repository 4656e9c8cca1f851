// Whole interviews about each kind of income, with sums that were worked out by hand. Those in
// which she names a payer are in parties.tests.
import test_tabs { BrowserTab, css }
import ../keeping/frozen { FrozenPages }
import ./helpers {
  about_care, about_children, add, begin, click_all, deny_costs, earn, finished, give_exactly,
  give_figure, heading, open_example, report, standings, with_mia,
}

with test_tabs, FrozenPages = helpers.NoneFrozen {}

test "a young child's benefit is asked about, and counts as any other pension does" {
  tab = with_mia()
  earn(tab, "1,400")
  expect heading(tab) == about_children
  click_all(tab, ["Mia", "Continue"])
  expect heading(tab) == "Roughly how much is Mia’s pension or disability pay each month?"
  give_exactly(tab, "900")
  deny_costs(tab)
  expect heading(tab) == finished and tab.is_visible("Mia’s pension or disability pay: $900")
  expect tab.texts(css(".limit")) == ["$2,270", "$2,570", "$2,430", "$2,140", "$1,530", "$2,540"]
  expect standings(tab) == [
    "Full Pantry: Unlikely on $2,300",
    "Warm Home: Likely on $2,300",
    "Clinic Card: Likely on $1,800–$2,300",
    "Steady Roof: Unlikely on $2,300",
    "Family Boost: Likely on $1,400",
    "Fair Fare: Likely on $1,400",
  ]
}

test "board that's paid to her spouse is asked about, and counts as hers" {
  tab = begin()
  add(tab, "Dan", "Spouse")
  add(tab, "Kit", "Housemate or friend")
  earn(tab, "1,800")
  expect heading(tab) == "Does anyone here pay you or Dan rent or board?"
  report(tab, "Kit", "600")
  tab.click("None of these")
  report(tab, "Pay from work", "1,300")
  deny_costs(tab)
  expect heading(tab) == finished and tab.is_visible("Kit’s pay: $1,300")
  expect standings(tab) == [
    "Full Pantry: Unlikely on $2,400",
    "Warm Home: Likely on $3,100",
    "Clinic Card: Likely on $1,900–$2,400",
    "Steady Roof: Unlikely on $2,400",
    "Family Boost: Unlikely on $2,400",
    "Fair Fare: Likely on $1,800",
  ]
}

test "a lodger who joins the table has his own income counted, in place of his board" {
  tab = open_example()
  click_all(tab, ["Meals", "Sam shares your meals", "Income"])
  expect tab.is_visible("We’re asking for Full Pantry.")
  report(tab, "Pay from work", "$2,000–$2,500")
  expect tab.texts(css("[data-program=pantry] .gauge b"))
    == ["$4,520–$5,270", "$3,920–$5,270", "$4,040"]
}

test "board stops counting when its payer moves out, or turns out to be under 18" {
  tab = open_example()
  click_all(tab, ["People", "Edit Sam", each("Somewhere else", "14 to 17"), "Save", "Results"])
  expect tab.texts(css("article[data-program=pantry] .income")) == ["$2,520–$2,770"]
}

fn tick_other(tab: BrowserTab) { click_all(tab, ["Income", "Other income", "Continue"]) }

test "$3,000 of alimony is over every limit" {
  tab = begin()
  tick_other(tab)
  expect heading(tab) == "Roughly how much is your other income each month?"
  give_exactly(tab, "3,000")
  expect heading(tab) == finished and tab.count(css(".verdict", text: "Unlikely")) == 6
}

test "the exact other income is asked for in a close call, and a cent decides it" {
  (figure, verdict) = each(("$1,120", "Likely"), ("$1,120.01", "Unlikely"))
  tab = begin()
  tick_other(tab)
  tab.click("$1,000–$1,500 a month")
  expect heading(tab) == "Exactly how much is your other income?"
  give_figure(tab, figure)
  expect heading(tab) == finished and standings(tab).has("Family Boost: {verdict} on {figure}")
}

test "other income that she isn't sure of leaves every program undecided" {
  tab = begin()
  click_all(tab, ["Income", "Not sure: Other income", "Continue"])
  deny_costs(tab)
  expect heading(tab) == finished and tab.count(css(".verdict", text: "Undecided")) == 6
}

test "other income isn't pay, so child care doesn't come off it, and isn't asked about" {
  tab = with_mia()
  tick_other(tab)
  give_exactly(tab, "1,600")
  while heading(tab) != finished {
    expect heading(tab) != about_care
    tab.click("None of these")
  }

  expect standings(tab).has("Family Boost: Unlikely on $1,600")
  expect tab.texts(css(".board [data-program=boost] .limit")) == ["$1,530"]
}
