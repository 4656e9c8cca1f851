// Whole interviews that have other income in them. The sums were worked out by hand.
import test_tabs { BrowserTab, css }
import ../frozen { FrozenPages }
import ./helpers {
  about_care, add, begin, check_asked_again, click_all, deny_costs, deny_until, finished,
  give_exactly, give_figure, heading, income_rows, payer_field, report, standings, with_mia,
}

with test_tabs, FrozenPages = helpers.NoneFrozen {}

fn tick_other(tab: BrowserTab) { click_all(tab, ["Income", "Other income", "Continue"]) }

test "$3,000 of alimony is over every limit" {
  tab = begin()
  tick_other(tab)
  expect heading(tab) == "Roughly how much is your other income each month?"
  give_exactly(tab, "3,000")
  expect heading(tab) == finished and tab.count(css(".verdict", text: "Unlikely")) == 6
}

test "the exact other income is asked for in a close call, and a cent decides it" {
  (figure, verdict) = each(("$1,120", "Likely"), ("$1,120.01", "Unlikely"))
  tab = begin()
  tick_other(tab)
  tab.click("$1,000–$1,500 a month")
  expect heading(tab) == "Exactly how much is your other income?"
  give_figure(tab, figure)
  expect heading(tab) == finished and standings(tab).has("Family Boost: {verdict} on {figure}")
}

test "other income that she isn't sure of leaves every program undecided" {
  tab = begin()
  click_all(tab, ["Income", "Not sure: Other income", "Continue"])
  deny_costs(tab)
  expect heading(tab) == finished and tab.count(css(".verdict", text: "Undecided")) == 6
}

test "other income isn't pay, so child care doesn't come off it, and isn't asked about" {
  tab = with_mia()
  tick_other(tab)
  give_exactly(tab, "1,600")
  while heading(tab) != finished {
    expect heading(tab) != about_care
    tab.click("None of these")
  }

  expect standings(tab).has("Family Boost: Unlikely on $1,600")
  expect tab.texts(css(".board [data-program=boost] .limit")) == ["$1,530"]
}

const from_ray = "Your other income: $1,200, from Ray"

// She depends on Ray, who lives somewhere else, earns $2,400 and gives her $1,200 of it.
fn kept_by_ray() -> BrowserTab {
  tab = begin()
  add(tab, "Ray", "Housemate or friend", place: "Somewhere else")
  tab.click("Support")
  tab.type("You depend on", "Ray")
  tick_other(tab)
  expect tab.has_text(
    css(".lead"),
    "If several people pay, give the total and name nobody, but leave out any from people on your list.",
  )
  tab.type(payer_field, "Ray")
  give_exactly(tab, "1,200")
  expect tab.texts(css(".rows b")).last() == "Other income"
  report(tab, "Pay from work", "2,400")
  deny_until(tab, finished)
  tab
}

test "other income isn't added again by a program that counts its payer, which says why" {
  set_time_limit(2m)
  tab = kept_by_ray()
  expect tab.is_visible(from_ray)
  expect tab.texts(css(".board .income"))
    == ["$1,200", "$1,200", "$2,400", "$1,200", "$1,200", "$1,200"]
  expect tab.texts(css(".board .verdict"))
    == ["Likely", "Likely", "Likely", "Likely", "Unlikely", "Likely"]
  click_all(tab, ["See my results", "How we counted Clinic Card"])
  expect tab.texts(css(".reasons .member b")) == ["You", "Ray"]
  expect income_rows(tab) == [
    "Ray’s pay | $2,400 | Yes",
    "Your other income, from Ray | $1,200 | No, paid within this household",
  ]
  expect tab.texts(css("dialog .note")) == [
    "Other income from someone in this household comes out of their own income, so it isn’t added again.",
  ]
}

test "other income is asked about again once its payer is removed" {
  tab = kept_by_ray()
  click_all(tab, ["People", "Remove Ray", "Remove", "Income"])
  check_asked_again(tab, ["Other income"], "None")
}

test "other income is asked about again once its payer is corrected to under 18" {
  tab = kept_by_ray()
  click_all(tab, ["People", "Edit Ray", "14 to 17", "Save"])
  expect tab.is_visible(
    "Ray is under 18, so we’ve erased what you said about other income from them."
  )
  tab.click("Income")
  check_asked_again(tab, ["Other income"], "None")
}

test "the payer of other income stays if she doesn't know the amount, and goes if there's none" {
  tab = kept_by_ray()
  click_all(tab, [from_ray, "I don’t know", "Your other income: Not known, from Ray"])
  click_all(tab, ["There isn’t any", "Your other income: None"])
  expect tab.value(payer_field) == ""
}
