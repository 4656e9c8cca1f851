// Interviews in which she names who pays an income, or who gets a cost. The sums were worked out by
// hand.
import test_tabs { BrowserTab, css }
import ../keeping/frozen { FrozenPages }
import ./helpers {
  about_care, about_rent, add, alone_earning, begin, check_asked_again, click_all, deny_until, earn,
  finished, give_exactly, give_figure, heading, income_rows, notice_texts, open_example, open_saved,
  payee_field, payer_field, report, standings, with_mia,
}

with test_tabs, FrozenPages = helpers.NoneFrozen {}

fn with_mia_and_tom() -> BrowserTab {
  tab = with_mia()
  add(tab, "Tom", "Housemate or friend")
  tab
}

// She earns $1,300, and has just named Tom as paying her child support.
fn naming_tom() -> BrowserTab {
  tab = with_mia_and_tom()
  click_all(tab, ["Income", "Pay from work", "Child support", "Continue"])
  expect not tab.is_visible(payer_field)
  give_exactly(tab, "1,300")
  expect tab.value(payer_field) == ""
  tab.type(payer_field, "Tom")
  tab
}

fn give_toms_pay(tab: BrowserTab) {
  deny_until(tab, "Does Tom get any of these?")
  report(tab, "Pay from work", "1,500")
}

const from_tom = "Your child support: $400, from Tom"

fn paid_by_tom() -> BrowserTab {
  tab = naming_tom()
  give_exactly(tab, "400")
  give_toms_pay(tab)
  deny_until(tab, finished)
  tab
}

fn asked_for_exact_support() -> BrowserTab {
  tab = naming_tom()
  tab.click("$0–$250 a month")
  give_toms_pay(tab)
  deny_until(tab, "Exactly how much is your child support?")
  tab
}

fn unknown_from_tom() -> BrowserTab {
  tab = naming_tom()
  tab.click("I don’t know")
  give_toms_pay(tab)
  deny_until(tab, finished)
  tab
}

// She earns $2,000. Tom pays her $300 of child support and $200 of other income, and she pays him
// $900 of rent.
fn paying_both_ways() -> BrowserTab {
  tab = with_mia_and_tom()
  click_all(tab, ["Income", "Child support", "Other income"])
  report(tab, "Pay from work", "2,000")
  for amount in ["300", "200"] {
    tab.type(payer_field, "Tom")
    give_exactly(tab, amount)
  }

  deny_until(tab, about_rent)
  report(tab, "You", "900", paid_to: "Tom")
  deny_until(tab, finished)
  tab
}

const from_ray = "Your other income: $1,200, from Ray"

// She depends on Ray, who lives somewhere else, earns $2,400 and gives her $1,200 of it.
fn kept_by_ray() -> BrowserTab {
  tab = begin()
  add(tab, "Ray", "Housemate or friend", place: "Somewhere else")
  tab.click("Support")
  tab.type("You depend on", "Ray")
  click_all(tab, ["Income", "Other income", "Continue"])
  expect tab.has_text(
    css(".lead"),
    "If several people pay, give the total and name nobody, but leave out any from people on your list.",
  )
  tab.type(payer_field, "Ray")
  give_exactly(tab, "1,200")
  expect tab.texts(css(".rows b")).last() == "Other income"
  report(tab, "Pay from work", "2,400")
  deny_until(tab, finished)
  tab
}

fn name_in_example(tab: BrowserTab, payer: Str) {
  tab.click("Your child support: $250–$500")
  tab.type(payer_field, payer)
  tab.click("Save with the same amount")
}

// What Full Pantry, Steady Roof and Family Boost have before costs, on the board.
fn before_costs(tab: BrowserTab) -> List<Text> {
  ["pantry", "roof", "boost"].flat_map(it => tab.texts(css(".board [data-program={it}] .income")))
}

// The verdicts of the same three.
fn verdicts(tab: BrowserTab) -> List<Text> {
  ["pantry", "roof", "boost"].flat_map(it => tab.texts(css(".board [data-program={it}] .verdict")))
}

// Naming someone.

test "any other adult can pay someone's child support, and can be changed without the amount" {
  set_time_limit(2m)
  tab = with_mia_and_tom()
  add(tab, "Bea", "Child or stepchild")
  add(tab, "Ray", "Housemate or friend", place: "Somewhere else")
  earn(tab, "1,300")
  give_toms_pay(tab)
  click_all(tab, ["Child support", "Continue"])
  expect tab.texts(css(".payer option")) == ["Nobody on my list", "You", "Tom", "Ray"]
  tab.type(payer_field, "Ray")
  give_exactly(tab, "500")
  expect before_costs(tab) == ["$1,800", "$1,800", "$1,300"]

  tab.click("Bea’s child support: $500, from Ray")
  tab.type(payer_field, "Tom")
  tab.click("Save with the same amount")
  expect before_costs(tab) == ["$1,800", "$1,800", "$1,300"]

  tab.click("Bea’s child support: $500, from Tom")
  tab.type(payer_field, "You")
  tab.click("Save with the same amount")
  expect tab.is_visible("Bea’s child support: $500, from you")
  expect before_costs(tab) == ["$1,300", "$1,300", "$1,300"]
}

test "no payer is asked for if no other adult is listed" {
  tab = alone_earning("$500–$1,000")
  tab.click("Your child support: None")
  expect not tab.is_visible(payer_field)
}

test "the example names no payer" {
  tab = open_example()
  tab.click("Your child support: $250–$500")
  expect tab.value(payer_field) == ""
}

test "the exact child support is asked for with its payer still named, and a cent decides it" {
  (figure, verdict) = each(("$230", "Likely"), ("$230.01", "Unlikely"))
  tab = asked_for_exact_support()
  expect tab.value(payer_field) == "2"
  give_figure(tab, figure)
  expect heading(tab) == finished and verdicts(tab)[2] == verdict
  expect tab.is_visible("Your child support: {figure}, from Tom")
}

test "the exact question saves a change of payer, and Undo takes it back" {
  tab = asked_for_exact_support()
  tab.type(payer_field, "Nobody on my list")
  tab.click("I don’t have it")
  expect tab.is_visible("Your child support: $0–$250")
  tab.click("Undo")
  expect tab.is_visible("Your child support: $0–$250, from Tom") and tab.value(payer_field) == "2"
}

test "the exact question starts with who gets the cost, and saves a change to that" {
  tab = begin()
  for name in ["Kit", "Sam"] { add(tab, name, "Housemate or friend") }
  earn(tab, "2,200")
  deny_until(tab, about_rent)
  report(tab, "You", "$500–$1,000", paid_to: "Kit")
  expect heading(tab) == "Exactly how much is your rent?"
    and tab.has_text(css(".payee"), "Kit’s pay")
  tab.type(payee_field, "Sam")
  click_all(tab, ["I don’t have it", "See my results", "Answer now for Steady Roof"])
  expect tab.has_text(css(".payee"), "Sam’s pay")
  click_all(tab, ["Undo", "Undo"])
  expect tab.has_text(css(".payee"), "Kit’s pay")
}

const lilys_care = "Lily’s child care: $100, paid to Rosa"

test "who gets a cost can be changed without its amount" {
  (payee, shown, pantry) = each(
    ("Sam", "$100, paid to Sam", "$2,120–$2,970"),
    ("Nobody on my list", "$100", "$2,120–$2,970"),
    ("You", "$100, paid to you", "$2,220–$3,070"),
  )
  tab = open_example()
  for button in ["Close", "Save with the same amount"] {
    tab.click(lilys_care)
    tab.type(payee_field, payee)
    tab.click(button)
  }

  tab.reload()
  expect tab.is_visible("Lily’s child care: {shown}")
  expect tab.texts(css("article[data-program=pantry] .after")) == [pantry]
}

test "the payer fits a phone, even with a long name" {
  set_time_limit(2m)
  name = "Wolfeschlegelsteinhausen"
  tab = open_example()
  tab.resize(340, 700)
  click_all(tab, ["People", "Edit Sam"])
  tab.type("First name or nickname", name)
  click_all(tab, ["Save", "Results"])
  name_in_example(tab, name)
  expect not tab.overflows_horizontally(css("html"))
  tab.click("Your child support: $250–$500, from {name}")
  expect not tab.overflows_horizontally(css("dialog"))
  click_all(tab, ["Close", "How we counted Family Boost"])
  expect not tab.overflows_horizontally(css("dialog"))
  frame = tab.bounding_box(css("dialog"))
  box = tab.bounding_box(css("dialog .cell", text: "Your child support, from {name}"))
  expect frame.x <= box.x and box.x + box.width <= frame.x + frame.width
}

test "naming her spouse as the payer of an income that she isn't sure of settles every program" {
  tab = begin()
  add(tab, "Dan", "Spouse")
  click_all(tab, ["Income", "Not sure: Other income"])
  report(tab, "Pay from work", "1,000")
  deny_until(tab, finished)
  expect tab.count(css(".verdict", text: "Undecided")) == 6
  tab.click("Your other income: Not known")
  tab.type(payer_field, "Dan")
  tab.click("Save with the same amount")
  expect tab.is_visible("Your other income: Not known, from Dan")
  expect standings(tab).count(it => it.ends_with(": Likely on $1,000")) == 6
}

// What a program makes of a named payer. costs.tests has the sums for who gets a cost.

test "child support from a housemate counts, and a reload keeps his name" {
  tab = paid_by_tom()
  tab.reload()
  expect tab.is_visible(from_tom)
  expect verdicts(tab) == ["Likely", "Likely", "Unlikely"]
  expect before_costs(tab) == ["$1,700", "$1,700", "$1,700"]
  expect tab.texts(css(".board [data-program=boost] .limit")) == ["$1,530"]
  for standing in [
    "Family Boost: Unlikely on $1,700",
    "Warm Home: Likely on $2,800",
    "Fair Fare: Likely on $1,300",
  ] {
    expect standings(tab).has(standing)
  }
}

test "the working shows child support from a housemate as counted" {
  set_time_limit(2m)
  tab = paid_by_tom()
  click_all(tab, ["See my results", "How we counted Family Boost"])
  expect income_rows(tab) == [
    "Your pay | $1,300 | Yes",
    "Your child support, from Tom | $400 | Yes",
    "Tom’s pay | $1,500 | No, outside this household",
  ]
  expect tab.count(css("dialog .note")) == 0
}

test "child support isn't added again once a program counts its payer" {
  tab = paid_by_tom()
  click_all(tab, ["Meals", "Tom shares your meals", "Income"])
  deny_until(tab, finished)
  expect before_costs(tab) == ["$2,800", "$1,700", "$1,700"]
  click_all(tab, ["People", "Edit Tom", "Unmarried partner", "Save", "Income"])
  expect before_costs(tab) == ["$2,800", "$2,800", "$2,800"] and tab.is_visible(from_tom)
}

test "the working says why child support from someone listed isn't added" {
  set_time_limit(2m)
  (payer, program, reason, note) = each(
    (
      "Theo",
      "Steady Roof",
      "No, paid within this household",
      "Child support from someone in this household comes out of their own income, so it isn’t added again.",
    ),
    (
      "Nina",
      "Family Boost",
      "No, this household supports them",
      "Child support from someone who depends on this household may be its own money coming back, so it isn’t added.",
    ),
    ("Sam", "Warm Home", "No, not this kind", ""),
  )
  tab = open_example()
  name_in_example(tab, payer)
  tab.click("How we counted {program}")
  expect income_rows(tab).has("Your child support, from {payer} | $250–$500 | {reason}")
  expect tab.texts(css("dialog .note")).filter(it => it.starts_with("Child")).join("") == note
}

test "other income isn't added again by a program that counts its payer, which says why" {
  set_time_limit(2m)
  tab = kept_by_ray()
  expect tab.is_visible(from_ray)
  expect tab.texts(css(".board .income"))
    == ["$1,200", "$1,200", "$2,400", "$1,200", "$1,200", "$1,200"]
  expect tab.texts(css(".board .verdict"))
    == ["Likely", "Likely", "Likely", "Likely", "Unlikely", "Likely"]
  click_all(tab, ["See my results", "How we counted Clinic Card"])
  expect tab.texts(css(".reasons .member b")) == ["You", "Ray"]
  expect income_rows(tab) == [
    "Ray’s pay | $2,400 | Yes",
    "Your other income, from Ray | $1,200 | No, paid within this household",
  ]
  expect tab.texts(css("dialog .note")) == [
    "Other income from someone in this household comes out of their own income, so it isn’t added again.",
  ]
}

test "other income from a dependent who lives elsewhere isn't added, and the working says why" {
  set_time_limit(2m)
  tab = begin()
  add(tab, "Nina", "Child or stepchild", place: "Somewhere else")
  tab.click("Support")
  tab.type("Nina depends on", "You")
  click_all(tab, ["Income", "Other income"])
  report(tab, "Pay from work", "1,000")
  tab.type(payer_field, "Nina")
  give_exactly(tab, "300")
  deny_until(tab, finished)
  expect tab.count(css(".verdict", text: "Likely")) == 6
  expect tab.texts(css(".board .income")) == List.filled(6, "$1,000")
  click_all(tab, ["See my results", "How we counted Family Boost"])
  expect income_rows(tab)
    .has("Your other income, from Nina | $300 | No, this household supports them")
  expect tab.texts(css("dialog .note")) == [
    "Other income from someone who depends on this household may be its own money coming back, so it isn’t added.",
  ]
}

test "one housemate can pay her two incomes and get her rent" {
  check_paying_both_ways(paying_both_ways())
}

test "a visit that an earlier version saved opens with its names, and is saved as the same text" {
  text = [
    `{"step":"income","home":{"people":[{"id":0,"name":"You","relation":"visitor","age":"adult",`,
    `"lives_here":true,"shares_meals":false},{"id":1,"name":"Mia","relation":"child",`,
    `"age":"child","lives_here":true,"shares_meals":true,"depends_on":0},{"id":2,"name":"Tom",`,
    `"relation":"unrelated","age":"adult","lives_here":true,"shares_meals":false}],"next_id":3},`,
    `"said":{"given":[[{"person":0,"kind":"pay"},{"exact":200000}],`,
    `[{"person":0,"kind":"pension"},"nothing"],[{"person":0,"kind":"unemployment"},"nothing"],`,
    `[{"person":0,"kind":"support"},{"exact":30000}],`,
    `[{"person":0,"kind":"other"},{"exact":20000}],[{"person":2,"kind":"board"},"nothing"],`,
    `[{"person":1,"kind":"pension"},"nothing"],[{"person":2,"kind":"pay"},"nothing"],`,
    `[{"person":2,"kind":"pension"},"nothing"],[{"person":2,"kind":"unemployment"},"nothing"],`,
    `[{"person":2,"kind":"other"},"nothing"],[{"person":0,"kind":"rent"},{"exact":90000}]],`,
    `"payees":[[{"person":0,"kind":"rent"},2]],`,
    `"payers":[[{"person":0,"kind":"support"},2],[{"person":0,"kind":"other"},2]]},`,
    `"is_example":false}`,
  ].join("")

  tab = open_saved(text)
  check_paying_both_ways(tab)
  click_all(tab, ["Results", "Income"])
  expect tab.stored(:session, "visit") == text
  expect tab.stored_keys(:session).sorted() == ["visit", "visit-version"]
}

fn check_paying_both_ways(tab: BrowserTab) {
  expect tab.texts(css(".board .income"))
    == ["$2,500", "$2,000", "$2,200", "$2,500", "$2,500", "$2,200"]
  expect tab.texts(css(".board .verdict"))
    == ["Likely", "Likely", "Likely", "Likely", "Unlikely", "Likely"]
  expect tab.is_visible("Your child support: $300, from Tom")
  expect tab.is_visible("Your other income: $200, from Tom")
  expect tab.is_visible("Your rent: $900, paid to Tom")
}

// The name stays until the amount is None.

test "the payer stays if she doesn't have the exact figure" {
  tab = with_mia_and_tom()
  click_all(tab, ["Meals", "Tom shares your meals", "Income", "Child support"])
  report(tab, "Pay from work", "1,300")
  tab.type(payer_field, "Tom")
  tab.click("$0–$250 a month")
  give_toms_pay(tab)
  deny_until(tab, "Exactly how much is your child support?")
  tab.click("I don’t have it")
  expect tab.is_visible("Your child support: $0–$250, from Tom")
  expect tab.texts(css(".board [data-program=pantry] :is(.verdict, .income, .limit)"))
    == ["Likely", "$2,800", "$2,860"]
  expect tab.texts(css(".board [data-program=boost] :is(.verdict, .after, .limit)"))
    == ["Undecided", "$1,300–$1,550", "$1,530"]
}

test "the payer stays if she doesn't know the amount, and goes if there isn't any" {
  tab = unknown_from_tom()
  expect verdicts(tab) == ["Undecided", "Undecided", "Undecided"]
  tab.click("See my results")
  expect tab.texts(css(".missing p")) == List.filled(3, "Still to find out: your child support.")
  click_all(tab, ["Your child support: Not known, from Tom", "There isn’t any", "Income"])
  expect verdicts(tab) == ["Likely", "Likely", "Likely"]
  expect before_costs(tab) == ["$1,300", "$1,300", "$1,300"]
  tab.click("Your child support: None")
  expect tab.value(payer_field) == ""
}

test "the payer is still named when she comes back to an amount that she didn't know" {
  tab = unknown_from_tom()
  click_all(tab, ["See my results", "Answer now for Family Boost", "Child support", "Continue"])
  give_exactly(tab, "400")
  expect tab.is_visible(from_tom)
}

test "the payer of other income stays if she doesn't know the amount, and goes if there's none" {
  tab = kept_by_ray()
  click_all(tab, [from_ray, "I don’t know", "Your other income: Not known, from Ray"])
  click_all(tab, ["There isn’t any", "Your other income: None"])
  expect tab.value(payer_field) == ""
}

test "who gets a cost stays if she doesn't know the amount" {
  tab = naming_tom()
  give_exactly(tab, "400")
  give_toms_pay(tab)
  deny_until(tab, about_care)
  click_all(tab, ["Mia", "Continue"])
  tab.type(payee_field, "Tom")
  tab.click("I don’t know")
  expect tab.is_visible("Mia’s child care: Not known, paid to Tom")
  expect standings(tab).has("Family Boost: Undecided on $1,300–$1,700")
}

test "a new amount for a cost keeps who gets it, unless there's none" {
  (choice, shown, news) = each(
    ("$250–$500 a month", "$250–$500, paid to Rosa", "Now likely: Family Boost."),
    ("I don’t know", "Not known, paid to Rosa", "Saved. No program’s result has changed."),
    ("There isn’t any", "None", "Saved. No program’s result has changed."),
  )
  tab = open_example()
  click_all(tab, [lilys_care, choice])
  expect tab.is_visible("Lily’s child care: {shown}") and tab.is_visible(news)
}

// Removing or correcting the person who was named.

test "child support is asked about again once its payer is removed, and her pay isn't" {
  tab = paid_by_tom()
  click_all(tab, ["People", "Remove Tom"])
  expect tab.has_text(
    css("dialog"),
    "child support or other income that they pay, will be erased too",
  )
  click_all(tab, ["Remove", "Income"])
  check_asked_again(tab, ["Child support"], "$1,300")
}

test "other income is asked about again once its payer is removed" {
  tab = kept_by_ray()
  click_all(tab, ["People", "Remove Ray", "Remove", "Income"])
  check_asked_again(tab, ["Other income"], "None")
}

const erased = "Tom is under 18, so we’ve erased what you said about child support from them."

test "child support is asked about again once its payer is corrected to under 18" {
  tab = paid_by_tom()
  click_all(tab, ["People", "Edit Tom", each("14 to 17", "Under 14"), "Save"])
  expect tab.is_visible(erased)
  click_all(tab, ["Edit Tom", "18 to 64", "Save", "Income"])
  check_asked_again(tab, ["Child support"], "$1,300")
}

test "other income is asked about again once its payer is corrected to under 18" {
  tab = kept_by_ray()
  click_all(tab, ["People", "Edit Ray", "14 to 17", "Save"])
  expect tab.is_visible(
    "Ray is under 18, so we’ve erased what you said about other income from them."
  )
  tab.click("Income")
  check_asked_again(tab, ["Other income"], "None")
}

test "a payer who is corrected to under 18 pays no income, but still gets her rent" {
  tab = paying_both_ways()
  click_all(tab, ["People", "Edit Tom", "14 to 17", "Save"])
  expect notice_texts(tab) == [
    "Tom is under 18, so we’ve erased what you said about child support and other income from them.",
  ]
  tab.click("Income")
  check_asked_again(tab, ["Child support", "Other income"], "$2,000")
  expect tab.is_visible("Your rent: $900, paid to Tom")
}

test "any other correction to the payer, or one that's refused, keeps the child support" {
  tab = paid_by_tom()
  click_all(tab, ["People", "Edit Tom"])
  click_all(
    tab,
    each("65 or older|Save", "Somewhere else|Save", "Spouse|14 to 17|Save|Cancel")
      .split('|')
      .list(),
  )
  expect not tab.is_visible(erased)
  tab.click("Income")
  expect tab.is_visible(from_tom)
}

test "Undo doesn't bring back a payer who has since been corrected to under 18" {
  tab = paid_by_tom()
  tab.click(from_tom)
  tab.type(payer_field, "Nobody on my list")
  click_all(tab, ["Save with the same amount", "People", "Edit Tom", "14 to 17", "Save", "Income"])
  expect tab.is_visible("Your child support: $400")
  tab.click("Undo")
  check_asked_again(tab, ["Child support"], "$1,300")
}
