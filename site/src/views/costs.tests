// Whole interviews that have costs in them, with sums that were worked out by hand.
import test_tabs { BrowserTab, css }
import ../keeping/frozen { FrozenPages }
import ./helpers {
  about_care, about_medical, about_rent, add, begin, check_list, click_all, cost_rows, deny_costs,
  deny_until, earn, finished, give_exactly, give_figure, heading, payee_field, report, standings,
  with_mia,
}

with test_tabs, FrozenPages = helpers.NoneFrozen {}

test "rent and child care bring a working mother within two limits" {
  tab = with_mia()
  earn(tab, "2,700")
  tab.click("None of these")
  check_list(tab, about_rent, "You", "Full Pantry and Steady Roof")
  report(tab, "You", "1,000")
  check_list(tab, about_care, "Mia", "Full Pantry and Steady Roof")
  report(tab, "Mia", "350")
  check_list(tab, about_medical, "You, Mia", "Clinic Card")
  click_all(tab, ["Mia", "Continue"])
  expect heading(tab) == finished
  expect standings(tab) == [
    "Full Pantry: Likely on $2,000",
    "Warm Home: Unlikely on $2,700",
    "Clinic Card: Unlikely on $2,450–$2,700",
    "Steady Roof: Likely on $1,900",
    "Family Boost: Unlikely on $2,350",
    "Fair Fare: Unlikely on $2,700",
  ]
  tab.click("See my results")
  expect tab.texts(css("[data-group=likely] .income")) == ["$2,700", "$2,700"]
}

test "no cost is asked about when the income alone settles every program" {
  (pay, verdict, roof) =
    each(("$500–$1,000", "Likely", "$0–$1,000"), ("$3,500–$5,000", "Unlikely", "$2,800–$5,000"))
  tab = begin()
  earn(tab, pay)
  expect heading(tab) == finished and tab.count(css(".verdict", text: verdict)) == 6
  expect standings(tab).has("Steady Roof: {verdict} on {roof}")
}

fn asked_about_rent() -> BrowserTab {
  tab = begin()
  earn(tab, "2,200")
  check_list(tab, about_rent, "You", "Steady Roof")
  tab
}

test "a rough rent can settle a program, and Undo takes it back" {
  tab = asked_about_rent()
  report(tab, "You", "$1,000–$1,500")
  expect heading(tab) == finished and standings(tab).has("Steady Roof: Likely on $1,500–$1,700")
  tab.click("Undo")
  expect heading(tab) == "Roughly how much is your rent each month?"
}

test "the exact rent is asked for in a close call, and a cent decides it" {
  (rent, standing) = each(("870", "Likely on $1,830"), ("869.99", "Unlikely on $1,830.01"))
  tab = asked_about_rent()
  report(tab, "You", "$500–$1,000")
  expect heading(tab) == "Exactly how much is your rent?"
  give_figure(tab, rent)
  expect heading(tab) == finished and standings(tab).has("Steady Roof: {standing}")
}

test "a rent that she can't give isn't taken for zero, and can be asked again" {
  tab = asked_about_rent()
  click_all(
    tab,
    each("Not sure: You|Continue", "I don’t know", "You|Continue|I don’t know").split('|').list(),
  )
  expect heading(tab) == finished and standings(tab).has("Steady Roof: Undecided on $1,500–$2,200")
  tab.click("See my results")
  expect tab.texts(css(".missing p")) == ["Still to find out: your rent."]
  tab.click("Answer now for Steady Roof")
  expect heading(tab) == about_rent
}

test "the exact rent isn't wanted if the cap comes off wherever it falls" {
  tab = begin()
  earn(tab, "$2,500–$3,500")
  report(tab, "You", "$1,500–$2,000")
  expect heading(tab) == "Exactly how much is your pay?"
  tab.click("I don’t have it")
  expect heading(tab) == finished and standings(tab).has("Steady Roof: Undecided on $1,800–$2,800")
  tab.click("See my results")
  expect tab.texts(css("[data-program=roof] .missing p"))
    == ["Still to find out: the exact figure for your pay."]
}

fn mostly_on_benefit(benefit: Str) -> BrowserTab {
  tab = with_mia()
  click_all(tab, ["Income", "Unemployment benefit"])
  report(tab, "Pay from work", "$0–$250")
  give_exactly(tab, benefit)
  tab.click("None of these")
  tab
}

test "child care that cancels her pay leaves an exact income" {
  tab = mostly_on_benefit("1,500")
  check_list(tab, about_care, "Mia", "Family Boost")
  report(tab, "Mia", "400")
  expect heading(tab) == finished and standings(tab).has("Family Boost: Likely on $1,500")
}

test "child care isn't asked about if the benefit alone is over the limit" {
  tab = mostly_on_benefit("1,600")
  expect heading(tab) == finished and standings(tab).has("Family Boost: Unlikely on $1,600–$1,850")
  expect tab.is_visible("Income after costs $1,600–$1,850")
}

fn minded_by_rosa() -> BrowserTab {
  tab = with_mia()
  add(tab, "Rosa", "Parent", age: "65 or older")
  earn(tab, "1,800")
  deny_until(tab, "Does Rosa get any of these?")
  report(tab, "Pension or disability", "1,200")
  deny_until(tab, about_care)
  report(tab, "Mia", "300", paid_to: "Rosa")
  check_list(tab, about_medical, "Rosa", "Full Pantry")
  click_all(tab, ["Rosa", "Continue"])
  expect heading(tab) == "Roughly how much are Rosa’s medical bills each month?"
  expect not tab.is_visible(payee_field)
  give_exactly(tab, "150")
  tab
}

test "child care that's paid to her mother comes off only where her mother isn't counted" {
  set_time_limit(2m)
  tab = minded_by_rosa()
  expect heading(tab) == finished
  expect standings(tab) == [
    "Full Pantry: Likely on $2,850",
    "Warm Home: Likely on $2,850",
    "Clinic Card: Likely on $1,300–$1,800",
    "Steady Roof: Unlikely on $3,000",
    "Family Boost: Likely on $1,500",
    "Fair Fare: Likely on $1,800",
  ]
  click_all(tab, ["See my results", "How we counted Full Pantry"])
  expect cost_rows(tab) == [
    "Rosa’s medical bills | $150 | $150",
    "Mia’s child care | $300 | Nothing, paid to Rosa within this household",
  ]
}

test "a cost is asked about again once the person who got it is removed" {
  tab = minded_by_rosa()
  click_all(tab, ["People", "Remove Rosa", "Remove", "Income"])
  check_list(tab, about_care, "Mia", "Family Boost")
}

test "rent that's paid to a housemate stops coming off if he turns out to be family" {
  tab = begin()
  add(tab, "Dan", "Spouse")
  add(tab, "Kit", "Housemate or friend")
  earn(tab, "1,500")
  deny_until(tab, "Does Dan get any of these?")
  report(tab, "Pay from work", "1,100")
  deny_until(tab, about_rent)
  check_list(tab, about_rent, "You, Dan", "Full Pantry and Steady Roof")
  tab.click("Dan")
  report(tab, "You", "500", paid_to: "Kit")
  expect tab.value(payee_field) == ""
  expect tab.texts(css(".payee option")) == ["Nobody on my list", "You", "Kit"]
  tab.type(payee_field, "Kit")
  expect tab.has_text(css(".payee"), "Leave this money out of Kit’s pay.")
  give_exactly(tab, "500")
  deny_costs(tab)
  expect standings(tab).has("Full Pantry: Likely on $2,200")
  expect standings(tab).has("Steady Roof: Likely on $2,100")

  click_all(tab, ["People", "Edit Kit", "Other relative", "Save", "Income"])
  deny_until(tab, finished)
  expect standings(tab).has("Full Pantry: Likely on $2,600")
  expect standings(tab).has("Steady Roof: Unlikely on $2,600")
}

test "two children's care, all together, takes off no more than the pay" {
  set_time_limit(2m)
  tab = with_mia()
  add(tab, "Ben", "Child or stepchild", age: "Under 14")
  click_all(tab, ["Income", "Unemployment benefit"])
  report(tab, "Pay from work", "500")
  give_exactly(tab, "1,900")
  deny_until(tab, about_care)
  tab.click("Ben")
  report(tab, "Mia", "450")
  give_exactly(tab, "200")
  expect standings(tab).has("Family Boost: Likely on $1,900")
  click_all(tab, ["See my results", "How we counted Family Boost"])
  expect cost_rows(tab) == [
    "Mia’s child care | $450 | $400, the most allowed, if the pay covers it",
    "Ben’s child care | $200 | $200, if the pay covers it",
    "All child care | $650 | $500, as the pay that’s counted is $500",
  ]
}
