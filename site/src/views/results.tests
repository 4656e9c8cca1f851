import test_tabs { css }
import ../keeping/frozen { FrozenPages }
import ./helpers {
  add, alone_earning, begin, click_all, deny_costs, give_figure, heading, open_example,
}

with test_tabs, FrozenPages = helpers.NoneFrozen {}

test "the example's results agree with sums worked out by hand" {
  tab = open_example()
  expect heading(tab) == "You could get about $813 a month in help."
  expect tab.has_text(css(".lead"), "Help worth $320 is still undecided.")
  expect tab.texts(css("[data-group=likely] h3")) == ["Full Pantry", "Clinic Card", "Fair Fare"]
  expect tab.texts(css("[data-group=undecided] h3")) == ["Family Boost"]
  expect tab.texts(css("[data-group=unlikely] h3")) == ["Warm Home", "Steady Roof"]
  expect tab.texts(css(".limit")) == ["$3,450", "$3,710", "$2,540", "$1,940", "$5,010", "$3,070"]
  expect tab.texts(css(".income")) == [
    "$2,820–$3,070", "$1,830–$2,330", "$1,180", "$1,830–$2,080", "$5,770 or more", "$6,320–$8,070",
  ]
  expect tab.is_visible("Energy bills, worth $105") and tab.is_visible("Housing costs, worth $490")
  expect tab.texts(css(".worth"))[..4] == [
    "Groceries, worth $465",
    "Doctors and medicine, worth $300",
    "Buses and trains, worth $48",
    "Cash for basics, worth $320",
  ]
}

test "a result names the income before and after costs, wherever any may come off" {
  expect open_example().texts(css(".gauge .figure")) == [
    "Income before costs $2,820–$3,070", "Income after costs $2,220–$3,070",
    "Income before costs $1,830–$2,330", "Income after costs $830–$2,330",
    "Income $1,180",
    "Income before costs $1,830–$2,080", "Income after costs $1,730–$1,980",
    "Income before costs $5,770 or more", "Income after costs $5,570 or more",
    "Income before costs $6,320–$8,070", "Income after costs $5,620–$8,070",
  ]
}

test "each result names and draws the people whom it counted" {
  tab = open_example()
  expect tab.texts(css(".members")) == [
    "Counts 4 people: you, Lily, Marco and Rosa.",
    "Counts 4 people: you, Lily, Marco and Nina.",
    "Counts 1 person: you.",
    "Counts 3 people: you, Lily and Marco.",
    "Counts 6 people: you, Lily, Marco, Rosa, Theo and Sam.",
    "Counts 5 people: you, Lily, Marco, Rosa and Theo.",
  ]
  expect tab.texts(css("article[data-program=boost] .counted")) == ["You", "Lily", "Marco"]
  expect tab.attribute(css("article[data-program=boost] .picture"), "aria-label")
    == "Family Boost counts you, Lily and Marco"
}

test "an undecided program says what's missing, and is settled when that's given" {
  tab = open_example()
  expect tab.is_visible("Still to find out: the exact figure for your child support.")
  tab.click("Answer now for Family Boost")
  give_figure(tab, "360")
  tab.click("See my results")
  expect heading(tab) == "You could get about $1,133 a month in help."
  expect tab.texts(css(".lead")) == ["All of the figures here are for one month."]
}

test "an income that wasn't known keeps its programs undecided, and can be asked again" {
  tab = begin()
  click_all(tab, ["Income", "Child support", "Continue", "I don’t know"])
  deny_costs(tab)
  expect tab.has_text(
    css(".lead"),
    "We can’t settle Full Pantry, Steady Roof and Family Boost yet.",
  )
  click_all(tab, ["See my results", "Answer now for Steady Roof"])
  expect tab.texts(css(".rows b")) == ["Child support"]
  tab.click("None of these")
  expect tab.is_visible("Every program is settled.")
}

test "results promise nothing before the questions, or when the income is high" {
  tab = begin()
  tab.click("Results")
  expect heading(tab) == "It’s too soon to say."
  well_off = alone_earning("$5,000 or more")
  well_off.click("See my results")
  expect heading(well_off) == "None of these six programs looks likely."
}

test "each group of results says what its verdict means" {
  tab = open_example()
  expect tab.texts(css(".group-title h2")) == ["Likely", "Undecided", "Unlikely"]
  expect tab.texts(css(".group-title p")) == [
    "The income after costs is within the limit, even at its highest.",
    "The income after costs could be on either side of the limit.",
    "The income after costs is over the limit, even at its lowest.",
  ]
}

test "a long list of what's missing says how many more there are" {
  tab = open_example()
  tab.click("People")
  add(tab, "Al", "Spouse")
  tab.click("Results")
  missing = css("[data-program=pantry] .missing p")
  start = "Still to find out: Al’s pay, Al’s pension or disability pay, Al’s unemployment benefit"
  expect tab.texts(missing) == ["{start} and 6 more."]
  tab.click("People")
  add(tab, "Bo", "Parent")
  tab.click("Results")
  expect tab.texts(missing) == ["{start} and 12 more."]
}

test "four things that are missing are all named" {
  tab = begin()
  tab.click("Results")
  expect tab.texts(css("[data-program=fare] .missing p")) == [
    "Still to find out: your pay, your pension or disability pay, your unemployment benefit and your other income.",
  ]
}

test "Answer now asks again about all that the program is missing" {
  tab = begin()
  click_all(tab, ["Income", "I don’t know"])
  deny_costs(tab)
  click_all(tab, ["See my results", "Answer now for Fair Fare"])
  expect tab.texts(css(".rows b"))
    == ["Pay from work", "Pension or disability", "Unemployment benefit", "Other income"]
}

test "the results say which incomes are never asked about" {
  expect open_example().texts(css("section[data-group] + .unasked")) == [
    "We don’t ask about board paid to anyone but you or your spouse or partner at home, child support paid to a parent under 18, or the “other income” of anyone under 18. Rent or child care that’s paid to someone on your list isn’t added to their income. Any of those could change a result.",
  ]
}
