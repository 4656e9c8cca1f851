import test_tabs { BrowserTab, css }
import ../frozen { FrozenPages }
import ./helpers { add, alone_earning, begin, click_all, deny_costs, give_figure, heading }

with test_tabs, FrozenPages = helpers.NoneFrozen {}

fn asked_roughly() -> BrowserTab {
  tab = begin()
  click_all(tab, ["Income", "Pay from work", "Continue"])
  tab
}

fn income(tab: BrowserTab) -> Text { tab.texts(css("[data-program=fare] .income")).join("") }

test "each range button records the range that it shows" {
  offered: List<Text> = [
    "$0–$250", "$250–$500", "$500–$1,000", "$1,000–$1,500", "$1,500–$2,000", "$2,000–$2,500",
    "$2,500–$3,500", "$3,500–$5,000", "$5,000 or more",
  ]
  tab = asked_roughly()
  expect tab.texts(css(".bands b")) == offered
  for band in offered {
    tab.click("{band} a month")
    expect income(tab) == band
    tab.click("Undo")
  }
}

test "each range button says about how much that is a week" {
  expect asked_roughly().texts(css(".bands small"))
    == [
      "$0–$57", "$58–$115", "$116–$230", "$231–$346", "$347–$461", "$462–$576", "$577–$807",
      "$808–$1,153", "$1,154 or more",
    ].map(weekly => "≈ {weekly} a week")
}

test "an exact figure is recorded as a sum a month, however often it's paid" {
  (period, monthly) = each(
    ("a month", "$1,200"),
    ("a week", "$5,200"),
    ("every two weeks", "$2,600"),
    ("a year", "$100"),
  )
  tab = alone_earning("$1,500–$2,000")
  tab.type("How often", period)
  give_figure(tab, "1,200")
  expect income(tab) == monthly
}

test "a range of one's own is by the month at first, and is exact if its ends are the same" {
  (to, shown, next) = each(
    ("1700", "$1,680–$1,700", "Exactly how much is your pay?"),
    ("1680", "$1,680", "That’s all we need to ask."),
  )
  tab = asked_roughly()
  tab.click("Give my own range")
  tab.type("From", "1680")
  tab.type("To", to)
  tab.click("Use this range")
  deny_costs(tab)
  expect income(tab) == shown and heading(tab) == next
}

test "the largest figure that can be typed is screened like any other" {
  tab = alone_earning("$1,500–$2,000")
  tab.type("How often", "a week")
  give_figure(tab, "999,999,999.99")
  tab.reload()
  expect income(tab) == "$4,333,333,333.29"
  expect tab.count(css(".verdict", text: "Unlikely")) == 6
}

// The page can't tell if the same money is entered twice, so these words are all that prevents it.
test "wherever an amount can be given, the page says which money belongs in it" {
  (kind, meaning) = each(
    ("Pay from work", "Wages, tips, or profit from self-employment"),
    (
      "Pension or disability",
      "From the state, an employer or an insurer. A benefit in a child’s name goes under that child alone",
    ),
    ("Unemployment benefit", "Paid while looking for work"),
    ("Child support", "For a child in the home, even if whoever pays it lives here too"),
    (
      "Other income",
      "Regular money such as alimony, interest or rent from property elsewhere. Rent, board or child care from someone listed doesn’t go here",
    ),
    ("Sam", "Money that they hand you for their keep"),
  )
  tab = begin()
  add(tab, "Sam", "Housemate or friend")
  tab.click("Income")
  if kind == "Sam" { tab.click("None of these") }
  expect tab.has_text(css(".rows label", showing: kind), meaning)
  click_all(tab, [kind, "Continue"])
  check_guidance(tab, ".interview", meaning)
  tab.click("$1,500–$2,000 a month")
  while tab.is_visible("None of these") { tab.click("None of these") }
  check_guidance(tab, ".interview", meaning)
  give_figure(tab, "1,700")
  tab.click(css(".answer", showing: "$1,700"))
  check_guidance(tab, "dialog", meaning)
}

fn check_guidance(tab: BrowserTab, inside: Str, meaning: Str) {
  expect tab.has_text(css(inside), meaning) and tab.has_text(css(inside), "before tax")
  expect tab.has_text(css(inside), "If it’s shared, give just this person’s part.")
}

// Board has one amount for each payer, so only the words can bring in what's paid to a partner.
test "wherever board is asked for, the page names a partner at home, and nobody else" {
  (relation, place, payees) = each(
    ("Spouse", "With you", "you or Dan"),
    ("Unmarried partner", "With you", "you or Dan"),
    ("Spouse", "Somewhere else", "you"),
    ("Unmarried partner", "Somewhere else", "you"),
    ("Parent", "With you", "you"),
  )
  tab = begin()
  add(tab, "Kit", "Housemate or friend")
  add(tab, "Dan", relation, place: place)
  click_all(tab, ["Income", "None of these"])
  expect heading(tab) == "Does anyone here pay {payees} rent or board?"
  expect tab.has_text(css(".rows"), "Money that they hand {payees} for their keep")
  click_all(tab, ["Kit", "Continue"])
  check_payees(tab, ".interview", payees)
  tab.click("$1,500–$2,000 a month")
  while tab.is_visible("None of these") { tab.click("None of these") }
  check_payees(tab, ".interview", payees)
  give_figure(tab, "1,700")
  tab.click(css(".answer", showing: "$1,700"))
  check_payees(tab, "dialog", payees)
}

fn check_payees(tab: BrowserTab, inside: Str, payees: Str) {
  is_couple = payees != "you"
  expect tab.has_text(css("{inside} h1, {inside} h2"), "Dan") == is_couple
  expect tab.has_text(css(inside), "Money that they hand {payees} for their keep.")

  // If she were told to give just a part, she might leave out his.
  expect tab.has_text(css(inside), "Add up all that Kit pays the two of you.") == is_couple
  expect tab.has_text(css(inside), "give just this person’s part") != is_couple
}
