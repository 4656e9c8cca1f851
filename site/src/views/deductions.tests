import test_tabs { BrowserTab, css }
import ../keeping/frozen { FrozenPages }
import ../rules/answers { Answer }
import ../rules/example
import ../visit { Visit }
import ./helpers { click_all, cost_rows, open_example, open_visit }

with test_tabs, FrozenPages = helpers.NoneFrozen {}

// Opens a program's working, on the example with these answers changed.
fn working(title: Str, changes: [(Str, Kind, Answer)]) -> BrowserTab {
  var said = example.replies()
  for (name, kind, answer) in changes {
    said.set(Source { person: example.id_of(name), kind }, answer)
  }

  tab = open_visit(Visit { step: :results, home: example.family, said })
  tab.click("How we counted {title}")
  tab
}

test "the working gives each program's own rules for costs" {
  set_time_limit(2m)
  care = "for each child, and no more in all than the pay that’s counted."
  seniors = "Medical bills: up to $200 for each person who’s 65 or older."
  tab = working("Fair Fare", [])
  expect cost_rows(tab) == ["Lily’s child care | $100 | Nothing, not this kind"]
  rules = Program.all.map(program => {
    tab.click("Close")
    tab.click("How we counted {program.title}")
    tab.texts(css(".allowances")).join("")
  })

  expect rules == [
    "Rent: the part over $600, but $400 at most. Child care: up to $300 {care} {seniors}",
    seniors,
    "Medical bills: up to $250 for each person.",
    "Rent: the part over $500, but $700 at most. Child care: up to $300 {care}",
    "Child care: up to $400 {care}",
    "Fair Fare doesn’t take off any costs.",
  ]
}

test "the working says what came off for each cost, or why nothing did" {
  tab = working("Full Pantry", [
    ("You", :rent, :exact(50_000)), ("Rosa", :rent, :exact(25_000)),
    ("Theo", :rent, :exact(90_000)), ("You", :medical, :exact(8000)),
    ("Rosa", :medical, :exact(26_000)),
  ])
  expect cost_rows(tab) == [
    "Your rent | $500 | Added to the other shares",
    "Rosa’s rent | $250 | Added to the other shares",
    "All shares of rent | $750 | $150",
    "Rosa’s medical bills | $260 | $200, the most allowed",
    "Theo’s rent | $900 | Nothing, outside this household",
    "Lily’s child care | $100 | Nothing, paid to Rosa within this household",
    "Your medical bills | $80 | Nothing, under 65",
  ]
}

test "one share of rent needs no total" {
  set_time_limit(2m)
  (rent, row) = each(
    (Answer.exact(60_000), "$600 | Nothing, not over $600"),
    (Answer.rough(Range.dollars(500, 900)), "$500–$900 | $0–$300"),
    (Answer.rough(Range.dollars(1500, 2000)), "$1,500–$2,000 | $400, the most allowed"),
  )
  tab = working("Full Pantry", [("You", :rent, rent), ("Rosa", :rent, :nothing)])
  expect cost_rows(tab)[..2] == ["Your rent | {row}", "Rosa’s medical bills | Skipped | $0–$200"]
}

test "the working says when the pay holds child care down" {
  set_time_limit(2m)
  (pay, outcome) = each(
    (Answer.nothing, "Nothing, as no pay is counted"),
    (Answer.exact(6000), "$60, as the pay that’s counted is $60"),
    (Answer.rough(Range.dollars(0, 250)), "$0–$100, as the pay that’s counted is $0–$250"),
    (Answer.exact(10_000), "$100"),
  )
  expect cost_rows(working("Family Boost", [("You", :pay, pay)]))
    == ["Lily’s child care | $100 | {outcome}"]
}

fn sum_rows(tab: BrowserTab) -> List<Text> {
  tab.texts(css(".sum-cell")).chunks(tab.count(css(".sum thead th"))).map(row => row.join(" | "))
}

test "the sum is given for each end of the range, and names the skipped costs that widen it" {
  tab = working("Full Pantry", [])
  expect sum_rows(tab) == [
    "Income before costs | $2,820 | $3,070",
    "Rent or mortgage | −$400 | $0",
    "Child care | $0 | $0",
    "Medical bills | −$200 | $0",
    "Income after costs | $2,220 | $3,070",
  ]
  expect tab.texts(css(".remark")) == [
    "The range is this wide because we skipped your rent, Rosa’s rent and Rosa’s medical bills. A skipped cost could be anything, but no amount would change this result.",
  ]
}

test "a skipped cost isn't blamed for a range if it could make no difference" {
  tab = working("Steady Roof", [("You", :rent, :exact(120_000))])
  expect cost_rows(tab).has("Theo’s rent | Skipped | Added to the other shares")
  expect sum_rows(tab)[1] == "Rent or mortgage | −$700 | −$700" and tab.count(css(".remark")) == 0
}

test "child care follows the pay at each end of the sum" {
  expect sum_rows(working("Family Boost", [("You", :pay, :unknown)])) == [
    "Income before costs | $650 | Not known",
    "Child care | $0 | −$100",
    "Income after costs | $650 | Not known",
  ]
}

test "an exact sum has one column, and says so if it stops at zero" {
  tab = working("Clinic Card", [
    ("You", :pay, :nothing), ("Marco", :pay, :nothing), ("Nina", :pay, :nothing),
    ("You", :medical, :exact(30_000)), ("Lily", :medical, :exact(20_000)),
    ("Marco", :medical, :nothing), ("Nina", :medical, :nothing),
  ])
  expect sum_rows(tab)
    == ["Income before costs | $400", "Medical bills | −$450", "Income after costs | $0"]
  expect tab.texts(css(".remark")) == ["The income after costs is never below $0."]
}

test "the costs and both ends of the sum fit a phone, even with a long name" {
  set_time_limit(2m)
  name = "Wolfeschlegelsteinhausen"
  tab = open_example()
  tab.resize(340, 700)
  click_all(tab, ["People", "Edit Rosa"])
  tab.type("First name or nickname", name)
  click_all(tab, ["Save", "Results"])
  expect not tab.overflows_horizontally(css("html"))
  tab.click("Lily’s child care: $100, paid to {name}")
  expect not tab.overflows_horizontally(css("dialog"))
  click_all(tab, ["Close", "How we counted Full Pantry"])
  expect not tab.overflows_horizontally(css("dialog"))
  frame = tab.bounding_box(css("dialog"))
  for part in [".deductions table", ".sum table"] {
    box = tab.bounding_box(css(part))
    expect box.x + box.width <= frame.x + frame.width
  }
}
