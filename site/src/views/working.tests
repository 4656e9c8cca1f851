import test_tabs { css }
import ../keeping/frozen { FrozenPages }
import ../rules/example
import ../visit { Visit }
import ./helpers { add, begin, click_all, income_rows, open_example, open_visit }

with test_tabs, FrozenPages = helpers.NoneFrozen {}

test "the working says why each person and each income is in or out" {
  tab = open_example()
  tab.click("How we counted Full Pantry")
  expect tab.texts(css(".reasons .member b")) == ["You", "Lily", "Marco", "Rosa"]
  expect tab.texts(css(".reasons li:not(.member) small"))
    == ["Eats separately", "Eats separately", "Lives elsewhere"]
  expect income_rows(tab) == [
    "Your pay | $1,180 | Yes",
    "Your child support | $250–$500 | Yes",
    "Rosa’s pension or disability pay | $1,090 | Yes",
    "Rent or board from Sam | $300 | Yes",
    "Marco’s pay | $0–$250 | No, earned under 18",
    "Rent or board from Rosa | $100 | No, paid within this household",
    "Theo’s pay | $3,500–$5,000 | No, outside this household",
    "Nina’s pay | $250–$500 | No, outside this household",
  ]
  expect tab.is_visible(
    "It’s $1,680 a month for one person, and $590 for each extra person. That makes $3,450 for 4."
  )
  expect tab.has_text(css("dialog .note"), "so it isn’t added again")
  tab.click("Close")
  expect tab.is_focused("How we counted Full Pantry")
}

test "the working says so if there's no income" {
  tab = begin()
  click_all(tab, ["Income", "None of these", "See my results", "How we counted Fair Fare"])
  expect tab.is_visible("There’s no income to count.")
}

test "the working gives each program's own limit, and its own reasons" {
  set_time_limit(2m)
  tab = open_example()
  tab.click("How we counted Fair Fare")
  expect tab.is_visible("It’s $2,540 a month for one person.")
  expect tab.is_visible("Just you, and a spouse who lives with you.")
  expect tab.count(css("dialog .cell", text: "No, not this kind")) == 3
  expect tab.count(css("dialog .note")) == 0
  click_all(tab, ["Close", "People"])
  add(tab, "Al", "Spouse")
  click_all(tab, ["Results", "How we counted Fair Fare"])
  expect tab.is_visible(
    "It’s $2,540 a month for one person, and $880 for each extra person. That makes $3,420 for 2."
  )
}

test "the working says why board from a dependent isn't added" {
  tab = open_example()
  tab.click("Support")
  tab.type("Sam depends on", "Rosa")
  click_all(tab, ["Results", "How we counted Full Pantry"])
  expect income_rows(tab).has("Rent or board from Sam | $300 | No, this household supports them")
  expect tab.has_text(css("dialog .note"), "may be its own money coming back")
  expect tab.texts(css("dialog .income")) == ["$2,520–$2,770"]
}

test "the notes on money that isn't added are about board, child support and other income, in turn" {
  var said = example.replies()
  for kind in [Kind.other, :support] {
    paid = Source { person: example.id_of("You"), kind }
    said.set(paid, :exact(10_000))
    said.set_party(paid, example.id_of("Rosa"))
  }

  var home = example.family
  home.set_supporter(example.id_of("Sam"), example.id_of("Rosa"))
  tab = open_visit(Visit { step: :results, home, said })
  tab.click("How we counted Full Pantry")
  expect tab.texts(css("dialog .note")).map(it => it.cut_text(" this household").0) == [
    "Board from someone in", "Board from someone who depends on",
    "Child support from someone in", "Other income from someone in",
  ]
}

test "each reason sits just under its name, however long the reasons beside it are" {
  set_time_limit(2m)
  tab = open_example()
  tab.resize(each(1280, 390), 800)
  tab.click("How we counted Family Boost")
  for place in 1..=7 {
    name = tab.bounding_box(css(".reasons li:nth-child({place}) b"))
    reason = tab.bounding_box(css(".reasons li:nth-child({place}) small"))
    expect reason.y - name.y < 24.0
  }
}
