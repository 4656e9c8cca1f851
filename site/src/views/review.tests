import test_tabs { BrowserTab, css }
import ../keeping/frozen { FrozenPages }
import ./helpers {
  add, alone_earning, begin, click_all, click_beside_dialog, give_range, heading, open_example,
}

with test_tabs, FrozenPages = helpers.NoneFrozen {}

test "a skipped question comes back when a changed answer unsettles its program" {
  tab = open_example()
  expect tab.is_disabled("Sam’s pay: Skipped")
  click_all(tab, ["Theo’s pay: $3,500–$5,000", "$500–$1,000 a month"])
  expect tab.has_text(css(".toast"), "Now undecided: Warm Home and Steady Roof.")
  expect tab.is_visible("Sam’s pay: Not asked yet")
  tab.click("Answer now for Warm Home")
  expect heading(tab) == "Does Sam get any of these?"
}

test "closing the dialog changes nothing, and an income can be taken away" {
  tab = open_example()
  click_all(tab, ["Your child support: $250–$500", "Close"])
  expect heading(tab) == "You could get about $813 a month in help."
  click_all(tab, ["Your child support: $250–$500", "There isn’t any"])
  expect heading(tab) == "You could get about $1,133 a month in help."
  expect tab.is_focused("Your child support: None")
}

test "changing a range can make the question that's on the screen needless" {
  tab = alone_earning("$1,500–$2,000")
  tab.type("Amount", "17")
  click_all(tab, ["Your pay: $1,500–$2,000", "$500–$1,000 a month"])
  expect heading(tab) == "That’s all we need to ask."
}

test "an answer that's changed to not known isn't taken for none" {
  tab = alone_earning("$500–$1,000")
  click_all(tab, ["Your pay: $500–$1,000", "I don’t know"])
  expect tab.is_visible("Your pay: Not known") and tab.is_visible("0 of 6 programs settled")
}

test "each payment of board is labeled with who pays it" {
  expect open_example().texts(css(".incomes li:first-child small")) == [
    "Pay from work",
    "Pension or disability",
    "Unemployment benefit",
    "Child support",
    "Other income",
    "Rent or board from Rosa",
    "Rent or board from Theo",
    "Rent or board from Sam",
  ]
}

test "a click that misses the dialog doesn't throw away a typed range" {
  tab = open_example()
  click_all(tab, ["Your pay: $1,180", "Give my own range"])
  tab.type("From", "900")
  tab.type("To", "950")
  click_beside_dialog(tab)
  tab.click("Use this range")
  expect tab.is_visible("Your pay: $900–$950")
}

test "correcting her own pay doesn't untick her spouse's" {
  tab = asked_about_spouse("$0–$250")
  click_all(tab, ["Pay from work", "Your pay: $0–$250", "$2,500–$3,500 a month"])
  expect heading(tab) == "Does Al get any of these?" and tab.is_checked("Pay from work")
}

// With the higher pay, no undecided program counts child support, so it isn't offered.
test "a tick lasts while its income is offered, as the question's list grows or shrinks" {
  set_time_limit(2m)
  (first, second) = each(("$0–$250", "$3,000–$3,500"), ("$3,000–$3,500", "$0–$250"))
  for kind in asked_about_spouse(first).texts(css(".rows b")) {
    tab = asked_about_spouse(first)
    click_all(tab, [kind, "Your pay: {first}"])
    give_pay(tab, second)
    offered = tab.texts(css(".rows b"))
    expect offered.all(it => tab.is_checked(it) == (it == kind))
    expect tab.is_disabled("I don’t know") == offered.has(kind)
    tab.click(if offered.has(kind) { "Continue" } else { "None of these" })
    expect heading(tab).starts_with("Roughly how much is Al’s") == offered.has(kind)
  }
}

fn asked_about_spouse(own_pay: Str) -> BrowserTab {
  tab = begin()
  add(tab, "Al", "Spouse")
  click_all(tab, ["Income", "Pay from work", "Continue"])
  give_pay(tab, own_pay)
  tab
}

fn give_pay(tab: BrowserTab, shown: Str) {
  (from, to) = shown.cut_text("–")
  give_range(tab, from, to else from)
}

test "correcting her own pay doesn't lose a Not sure on her spouse's list" {
  tab = asked_about_spouse("$0–$250")
  click_all(tab, ["Not sure: Pay from work", "Not sure: Child support"])
  tab.click("Your pay: $0–$250")
  give_pay(tab, "$3,000–$3,500")
  tab.click("Continue")
  expect tab.is_visible("Al’s pay: Not known") and tab.is_visible("Al’s child support: Skipped")
}

test "costs are listed apart from incomes, with who gets them" {
  tab = open_example()
  expect tab.texts(css(".review h3")) == ["Incomes", "Costs"]
  expect tab.texts(css(".costs li:nth-child(-n + 2) :is(h4, small, span)")) == [
    "You", "Rent or mortgage", "Skipped", "Medical bills", "Skipped",
    "Lily", "Child care", "$100, paid to Rosa", "Medical bills", "Skipped",
  ]
  expect tab.count(css(".costs .answer:not(:disabled)")) == 1
}
