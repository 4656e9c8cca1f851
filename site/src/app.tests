import test_tabs { css, open_tab }
import ./keeping/frozen { FrozenPages }
import ./views/helpers {
  about_care, about_children, add, begin, click_all, earn, give_figure, heading, open_example,
  with_mia,
}

with test_tabs, FrozenPages = helpers.NoneFrozen {}

test "the first screen lights up the people whom each program counts" {
  tab = open_tab("/")
  expect tab.texts(css(".picture .counted")) == ["You", "Lily", "Marco", "Rosa"]
  expect tab.is_visible("Full Pantry counts 4 people here")
  tab.click("Clinic Card")
  expect tab.texts(css(".picture .counted")) == ["You", "Lily", "Marco", "Nina"]
  tab.click("Fair Fare")
  expect tab.is_visible("Fair Fare counts 1 person here")
}

test "the first screen says whom each program counts" {
  tab = open_tab("/")
  rules = [
    "Full Pantry", "Warm Home", "Clinic Card", "Steady Roof", "Family Boost", "Fair Fare",
  ].map(title => {
    tab.click(title)
    tab.texts(css(".rule")).join("")
  })

  expect rules == [
    "Everyone at home who shares your meals. Your spouse and your children under 18 count even if they eat separately.",
    "Everyone under your roof, related or not.",
    "You, your spouse, and everyone linked to either of you by who depends on whom, wherever they live.",
    "You, and the partner and relatives who live with you.",
    "You, your partner at home, and anyone under 18 at home who is your child or depends on either of you.",
    "Just you, and a spouse who lives with you.",
  ]
}

test "the example in README.md runs as it's shown" {
  tab = with_mia()
  earn(tab, "$1,500–$2,000")
  for title in [about_children, about_care] {
    expect heading(tab) == title
    tab.click("None of these")
  }

  expect tab.is_visible("We’re asking because it’s too close to call for Family Boost.")
  give_figure(tab, "1,800")
  tab.click("See my results")
  expect heading(tab) == "You could get about $923 a month in help."
  expect tab.texts(css("[data-group=unlikely] :is(h3, .limit)")) == ["Family Boost", "$1,530"]
  expect tab.count(css("[data-group=likely] h3")) == 5
}

test "leaving the example asks first only if it was changed" {
  tab = open_example()
  click_all(tab, ["Start over", "See an example", "Meals", "Sam shares your meals"])
  click_all(tab, ["Start over", "Cancel"])
  expect tab.is_checked("Sam shares your meals")
}

test "leaving the example asks first if just an answer was changed" {
  tab = open_example()
  click_all(tab, ["Your pay: $1,180", "There isn’t any", "Start over", "Cancel"])
  expect tab.is_visible("Your pay: None")
}

test "no button in the masthead loses a visit without a yes" {
  tab = begin()
  add(tab, "Jo", "Parent")
  tab.click(each("People", "Meals", "Support", "Income", "Results"))
  buttons = tab.texts(css(".masthead button"))
  expect buttons.has("Start over")
  for button in buttons {
    tab.click(css(".masthead button", text: button))
    tab.reload()
    expect (tab.stored(:session, "visit") else "").contains("Jo")
  }
}

test "every screen fits a phone, even with a long name" {
  set_time_limit(2m)
  tab = open_tab("/")
  tab.resize(340, 700)
  expect not tab.overflows_horizontally(css("html"))
  click_all(tab, ["See an example", "People"])
  add(tab, "Wolfeschlegelsteinhausen", "Spouse")
  for step in ["People", "Meals", "Support", "Income", "Results"] {
    tab.click(step)
    expect not tab.overflows_horizontally(css("html"))
  }
}

test "clicking about at random breaks nothing" {
  set_time_limit(3m)
  tab = open_example()
  click_all(tab, ["Meals", "Sam shares your meals", each("People", "Income", "Results")])
  tab.run_random_steps(40)
}
