import test_tabs { BrowserTab, css }
import ../keeping/frozen { FrozenPages }
import ./helpers {
  about_children, add, alone_earning, begin, click_all, deny_costs, deny_until, earn, finished,
  give_figure, heading, with_mia,
}

with test_tabs, FrozenPages = helpers.NoneFrozen {}

test "a range that's clear of every limit ends the interview" {
  expect heading(alone_earning(each("$500–$1,000", "$5,000 or more"))) == finished
}

test "a range with limits inside it leads to an exact figure, which can be by the week" {
  tab = alone_earning("$1,500–$2,000")
  expect heading(tab) == "Exactly how much is your pay?" and tab.is_focused(css("h1"))
  expect tab.has_text(css(".why"), "for Full Pantry, Warm Home, Clinic Card and Steady Roof.")
  tab.type("Amount", "400")
  expect tab.has_text(css(".conversion"), "outside the range you gave")
  tab.type("How often", "a week")
  expect tab.texts(css(".conversion")) == ["That’s $1,733.33 a month."]
  tab.click("Continue")
  expect heading(tab) == finished
}

test "a figure that can't be read isn't taken" {
  tab = alone_earning("$1,500–$2,000")
  give_figure(tab, each("", "-3", "about 1600"))
  expect tab.is_visible("Write an amount in dollars, such as 1,250 or 310.50.")
  expect heading(tab) == "Exactly how much is your pay?"
}

test "a housemate is asked only about what an undecided program counts" {
  tab = begin()
  add(tab, "Sam", "Housemate or friend")
  earn(tab, "$500–$1,000")
  expect heading(tab) == "Does anyone here pay you rent or board?"
  tab.click("None of these")
  expect heading(tab) == "Does Sam get any of these?" and not tab.is_checked("Pay from work")
  expect tab.texts(css(".who b"))
    == ["Pay from work", "Pension or disability", "Unemployment benefit", "Other income"]
  expect tab.is_visible("We’re asking for Warm Home.")
  click_all(tab, ["Undo", "Undo", "$3,500–$5,000 a month"])
  expect heading(tab) == finished
}

test "a range of one's own can be given either way round, and isn't left in the next question" {
  tab = begin()
  click_all(tab, ["Income", "Pay from work", "Child support", "Continue", "Give my own range"])
  tab.type("From", "300")
  tab.click("Use this range")
  expect tab.is_visible("Write both ends in dollars, such as 800 and 1,200.")
  tab.type("To", "150")
  tab.type("How often", "a week")
  click_all(tab, ["Use this range", "Give my own range"])
  expect tab.value("From") == ""
  tab.click("$0–$250 a month")
  expect tab.has_text(css(".lead"), "You said $650–$1,300 a month.")
}

test "a double click answers one question" {
  tab = begin()
  click_all(tab, ["Income", "Pay from work", "Child support", "Continue"])
  tab.double_click("$500–$1,000 a month")
  expect heading(tab) == "Roughly how much is your child support each month?"
}

test "Undo goes back through the answers, and then Back goes to the step before" {
  tab = alone_earning("$500–$1,000")
  tab.click("Undo")
  expect heading(tab) == "Roughly how much is your pay each month?"
  click_all(tab, ["Undo", "Back"])
  expect heading(tab) == "Who depends on whom?"
}

test "the top range leads to an exact figure in a home whose limit is above $5,000" {
  tab = begin()
  for name in ["Al", "Bo", "Cy", "Di", "Ed"] {
    add(tab, name, "Housemate or friend", age: "Under 14")
  }

  earn(tab, "$5,000 or more")
  tab.click("None of these")
  expect tab.is_visible("We’re asking because it’s too close to call for Warm Home.")
  give_figure(tab, "5,010")
  expect tab.texts(css("[data-program=warmth] .verdict")) == ["Likely"]
}

test "an income that's ticked and then unticked is taken as none" {
  tab = begin()
  click_all(tab, ["Income", "Pay from work", "Unemployment benefit", "Pay from work"])
  expect tab.is_disabled("I don’t know")
  tab.click("Continue")
  expect heading(tab) == "Roughly how much is your unemployment benefit each month?"
  expect tab.is_visible("Your pay: None")
}

test "board is asked about by name, for each adult at home but a partner" {
  tab = begin()
  add(tab, "Al", "Unmarried partner")
  add(tab, "Bo", "Housemate or friend", age: "14 to 17")
  add(tab, "Cy", "Parent", age: "65 or older")
  add(tab, "Di", "Housemate or friend")
  click_all(tab, ["Income", "None of these"])
  expect tab.texts(css(".rows b")) == ["Cy", "Di"]
  click_all(tab, ["Di", "Continue"])
  expect heading(tab) == "Roughly how much is the rent or board from Di to you or Al each month?"
  expect tab.is_visible("We’re asking for Full Pantry, Clinic Card, Steady Roof and Family Boost.")
}

test "one exact figure isn't left in the question about the next" {
  tab = begin()
  click_all(tab, ["Income", "Pay from work", "Child support", "Continue"])
  click_all(tab, ["$500–$1,000 a month", "$0–$250 a month"])
  tab.type("How often", "a year")
  give_figure(tab, "12,000")
  expect heading(tab) == "Exactly how much is your child support?" and tab.value("Amount") == ""
  give_figure(tab, "120")
  expect tab.is_visible("Your child support: $120")
}

test "a tick isn't carried back by Undo to the question before" {
  tab = begin()
  add(tab, "Sam", "Housemate or friend")
  click_all(tab, ["Income", "None of these", "Sam", "Undo"])
  expect heading(tab) == "Do you get any of these?" and tab.is_visible("None of these")
}

// Fair Fare's limit is $2,540. Whatever the pension is, her pay could put her on either side of it.
test "once she doesn't have one figure, she isn't sent for another that can't settle anything" {
  tab = begin()
  click_all(tab, ["Income", "Pay from work", "Pension or disability", "Continue"])
  click_all(tab, ["$2,000–$2,500 a month", "$250–$500 a month"])
  deny_costs(tab)
  expect heading(tab) == "Exactly how much is your pay?"
  tab.click("I don’t have it")
  expect heading(tab) == finished
  click_all(tab, ["See my results", "Answer now for Fair Fare"])
  give_figure(tab, "2,200")
  expect heading(tab) == "Exactly how much is your pension or disability pay?"
}

test "one question lists all the young children, and is skipped if nothing depends on it" {
  tab = begin()
  for name in ["Mia", "Ben"] { add(tab, name, "Child or stepchild", age: "Under 14") }
  earn(tab, "$1,000–$1,500")
  expect heading(tab) == about_children and tab.texts(css(".rows b")) == ["Mia", "Ben"]
  expect tab.has_text(css(".rows"), "A benefit in a child’s name goes under that child alone")
  expect tab.is_visible("We’re asking for Full Pantry, Warm Home, Clinic Card and Steady Roof.")
  tab.click("None of these")
  expect heading(tab) == finished and tab.count(css(".verdict", text: "Likely")) == 6
  click_all(tab, ["Undo", "Undo", "$5,000 or more a month"])
  expect heading(tab) == finished and tab.count(css(".verdict", text: "Unlikely")) == 6
  expect tab.is_visible("Mia’s pension or disability pay: Skipped")
}

// Only Warm Home counts Kim, and its limit for three is $3,180. Clinic Card's, for four, is $3,710.
test "a young child gets a tick only if an undecided program counts them, wherever they live" {
  tab = with_mia()
  add(tab, "Kim", "Housemate or friend", age: "Under 14")
  add(tab, "Leo", "Child or stepchild", age: "14 to 17", place: "Somewhere else")
  add(tab, "Ben", "Child or stepchild", age: "Under 14", place: "Somewhere else")
  earn(tab, "$3,500–$5,000")
  expect tab.texts(css(".rows b")) == ["Mia", "Ben"]
  expect tab.is_visible("We’re asking for Clinic Card.")
  tab.click("None of these")
  expect heading(tab) == "Does Leo get any of these?"
}

test "she can tick one income and be unsure of another, which is all that's left to find out" {
  tab = begin()
  add(tab, "Dan", "Spouse")
  click_all(tab, ["Income", "None of these", "Pay from work", "Not sure: Pension or disability"])
  click_all(tab, ["Continue", "$1,000–$1,500 a month"])
  deny_costs(tab)
  expect heading(tab) == finished
  tab.click("See my results")
  expect tab.texts(css("[data-group=likely] h3")) == ["Family Boost"]
  expect tab.texts(css("[data-group=undecided] .missing p"))
    == List.filled(5, Text("Still to find out: Dan’s pension or disability pay."))
  tab.click("Answer now for Full Pantry")
  expect heading(tab) == "Does Dan get any of these?"
  expect tab.texts(css(".rows b")) == ["Pension or disability"]
  tab.click("None of these")
  expect tab.is_visible("Every program is settled.")
}

// Each of this household's lists has two lines or more.
fn at_list(title: Str) -> BrowserTab {
  tab = begin()
  for name in ["Kit", "Sam"] { add(tab, name, "Housemate or friend") }
  for name in ["Mia", "Ben"] { add(tab, name, "Child or stepchild", age: "Under 14") }
  tab.click("Income")
  deny_until(tab, title)
  tab
}

test "on every kind of list, each line records just what she last marked it as" {
  set_time_limit(2m)
  (title, lines, incomes) = each(
    (
      "Do you get any of these?",
      ["Pay from work", "Child support"],
      ["Your pay", "Your child support"],
    ),
    (
      "Does anyone here pay you rent or board?",
      ["Kit", "Sam"],
      ["Rent or board from Kit", "Rent or board from Sam"],
    ),
    (
      about_children,
      ["Mia", "Ben"],
      ["Mia’s pension or disability pay", "Ben’s pension or disability pay"],
    ),
    (
      "Does Kit get any of these?",
      ["Pay from work", "Unemployment benefit"],
      ["Kit’s pay", "Kit’s unemployment benefit"],
    ),
  )

  // A press is given as the start of its checkbox's label.
  (tick, doubt) = ("", "Not sure: ")
  (ticked, unsure, unmarked) = ("Amount not asked yet", "Not known", "None")
  ways: List<(List<Str>, Str)> = [
    ([], unmarked), ([tick], ticked), ([doubt], unsure), ([tick, doubt], unsure),
    ([doubt, tick], ticked), ([doubt, doubt], unmarked), ([tick, doubt, doubt], unmarked),
  ]
  tab = at_list(title)
  for first in ways {
    for second in ways[..3] {
      for at, (presses, answer) in [first, second] {
        for press in presses { tab.click("{press}{lines[at]}") }
        expect tab.is_checked(lines[at]) == (answer == ticked)
        expect tab.is_checked("{doubt}{lines[at]}") == (answer == unsure)
      }

      answers = [first.1, second.1]
      expect tab.is_disabled("I don’t know") == answers.has(ticked)
      tab.click(if answers == [unmarked, unmarked] { "None of these" } else { "Continue" })
      for at, answer in answers { expect tab.is_visible("{incomes[at]}: {answer}") }
      expect heading(tab).starts_with("Roughly") == answers.has(ticked)
      tab.click("Undo")
    }
  }
}
