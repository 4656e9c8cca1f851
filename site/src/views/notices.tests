import json
import test_tabs { BrowserTab, css, wait }
import ../keeping/frozen { FrozenPages }
import ../rules/example
import ../visit { Visit }
import ./helpers {
  add, alone_earning, begin, click_all, deny_until, earn, finished, notice_texts, open_visit,
  report, with_mia,
}

with test_tabs, FrozenPages = helpers.NoneFrozen {}

// Reads the notices, and waits for them to go.
fn news(tab: BrowserTab) -> Text {
  text = notice_texts(tab).join(" ")
  wait(1m)
  text
}

fn counted_by(tab: BrowserTab, program: Str) -> List<Text> {
  tab.click(program)
  tab.texts(css(".counted"))
}

test "a correction redoes the first guesses, and says what else changed" {
  tab = begin()
  add(tab, "Sam", "Child or stepchild", age: "Under 14")
  click_all(tab, ["Edit Sam", "Housemate or friend", "18 to 64", "Save"])
  expect news(tab)
    == "We’ve guessed again: Sam no longer shares your meals and no longer depends on you."
  add(tab, "Leo", "Child or stepchild")
  click_all(tab, ["Edit Leo", "14 to 17", "Save"])
  expect news(tab) == "We’ve guessed again: Leo now depends on you."
  expect counted_by(tab, "Full Pantry") == ["You", "Leo"]
  expect counted_by(tab, "Clinic Card") == ["You", "Leo"]
}

test "a correction keeps an answer that isn't the guess, and a new name changes neither" {
  tab = begin()
  add(tab, "Ana", "Other relative")
  tab.click("Support")
  tab.type("Ana depends on", "You")
  click_all(tab, ["People", "Edit Ana", "Housemate or friend", "Save"])
  expect news(tab) == "We’ve guessed again: Ana no longer shares your meals."
  expect counted_by(tab, "Full Pantry") == ["You"]
  expect counted_by(tab, "Clinic Card") == ["You", "Ana"]
  tab.click("Edit Ana")
  tab.type("First name or nickname", "Anita")
  tab.click("Save")
  expect news(tab) == ""
  expect counted_by(tab, "Full Pantry") == ["You"]
  expect counted_by(tab, "Clinic Card") == ["You", "Anita"]
}

test "she's told that someone now shares her meals only if they live with her" {
  (place, told) =
    each(("With you", "We’ve guessed again: Sam now shares your meals."), ("Somewhere else", ""))
  tab = begin()
  add(tab, "Sam", "Housemate or friend", place: each("With you", "Somewhere else"))
  click_all(tab, ["Edit Sam", "Other relative", place, "Save"])
  expect news(tab) == told
}

test "she's told to check the board that she gave, whenever her partner at home changes" {
  (with_dan, without_dan) = (
    "Rent or board now means what’s paid to you or Dan. Check it in Your answers, under Income.",
    "Rent or board now means what’s paid to you. Check it in Your answers, under Income.",
  )
  tab = begin()
  add(tab, "Kit", "Housemate or friend")
  add(tab, "Al", "Spouse")
  click_all(tab, ["Remove Al", "Remove"])
  expect news(tab) == ""
  click_all(tab, ["Income", "None of these", "None of these", "People"])
  add(tab, "Dan", "Spouse")
  expect news(tab) == with_dan
  for (choice, told) in [
    ("Unmarried partner", ""),
    ("Somewhere else", without_dan),
    ("With you", with_dan),
  ] {
    click_all(tab, ["Edit Dan", choice, "Save"])
    expect news(tab) == told
  }

  click_all(tab, ["Remove Dan", "Remove"])
  expect news(tab) == without_dan
}

test "her child depends on her again once her husband is removed, and she's told" {
  tab = begin()
  add(tab, "Dan", "Spouse")
  add(tab, "Mia", "Child or stepchild", age: "Under 14")
  add(tab, "Rosa", "Parent")
  tab.click("Support")
  for name in ["Mia", "Rosa"] { tab.type("{name} depends on", "Dan") }
  click_all(tab, ["People", "Remove Dan", "Remove"])
  told = news(tab)
  earn(tab, "2,200")
  deny_until(tab, finished)
  expect tab.texts(css(".board [data-program=clinic] :is(small, .verdict, .income, .limit)"))
    == ["You, Mia", "Likely", "$2,200", "$2,430"]
  expect told
    == "We’ve guessed again: Mia now depends on you, and Rosa now depends on nobody listed."
  tab.click("Support")
  expect tab.value("Mia depends on") == "0" and tab.value("Rosa depends on") == ""
}

test "she's told if she and others depended on the person removed" {
  (others, told) = each((0, "you now depend"), (1, "you and Al now depend"))
  tab = begin()
  for name in ["Ray", "Al"] { add(tab, name, "Housemate or friend") }
  tab.click("Support")
  for field in ["You depend on", "Al depends on"][..=others] { tab.type(field, "Ray") }
  click_all(tab, ["People", "Remove Ray", "Remove"])
  expect news(tab) == "We’ve guessed again: {told} on nobody listed."
}

test "a removal changes nobody's meals, and nobody's support without saying so" {
  set_time_limit(2m)
  var family = example.family
  gone = family.people[each(1, 4, 6)]
  for someone in example.family.people.filter(it => it.id % 3 != 1 or it.id < gone.id) {
    family.set_supporter(someone.id, gone.id)
  }

  tab = open_visit(Visit { step: :people, home: family })
  click_all(tab, ["Remove {gone.name}", "Remove"])
  saved_now = json.decode<Visit>(tab.stored(:session, "visit") else "")
  clauses = tab.texts(css(".toast")).join("").split_text(", and ").list()
  for after in saved_now.home.people {
    before = family.find(after.id) else panic("a removal adds nobody")
    name = after.name.replace("You", "you")
    told = clauses.filter(it => it.cut_text(" now ").0.contains(name))
    supporter = if after.depends_on is none { "on nobody listed" } else { "on you" }
    expect after.shares_meals == before.shares_meals
    expect told.map(it => it.contains(supporter)) == List.filled(Int(after != before), true)
  }
}

test "a changed answer's toast names just the programs that moved" {
  (band, told) = each(
    ("$0–$250", "Saved. No program’s result has changed."),
    ("$1,000–$1,500", "Now undecided: Family Boost."),
  )
  tab = alone_earning("$500–$1,000")
  click_all(tab, ["Your pay: $500–$1,000", "{band} a month"])
  expect tab.is_visible(told)
}

test "one removal can leave two notices, and starting over takes both away" {
  tab = with_mia()
  add(tab, "Dan", "Spouse")
  add(tab, "Kit", "Housemate or friend")
  tab.click("Support")
  tab.type("Mia depends on", "Dan")
  click_all(tab, ["Income", "None of these"])
  report(tab, "Kit", "400")
  click_all(tab, ["People", "Remove Dan", "Remove", "Income"])
  expect notice_texts(tab) == [
    "Rent or board now means what’s paid to you. Check it in Your answers, under Income.",
    "We’ve guessed again: Mia now depends on you.",
  ]
  expect tab.is_visible("Rent or board from Kit: $400")
  click_all(tab, ["Start over", "Erase"])
  expect notice_texts(tab).is_empty()
}
