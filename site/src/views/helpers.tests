// What the page tests share: ways to open a visit, steps to take in it, and ways to read it back.
//
// Each file of page tests needs the line `with test_tabs, FrozenPages = helpers.NoneFrozen {}`.
// Without that fake its tests still pass, but they all move to Chromium, which is much slower.
// test/fake_in_page_tests.sh checks for it.
import json
import test_tabs { BrowserTab, css, open_tab }
import ../keeping/frozen { FrozenPages }
import ../visit { Visit }

pub data NoneFrozen {}

pub NoneFrozen is FrozenPages {
  fn discard_older(self) -> FrozenPages.discard_older { :ok }
}

pub const finished = "That’s all we need to ask."
pub const about_children = "Does any child under 14 get a pension or disability benefit?"
pub const about_rent = "Who pays rent or a mortgage?"
pub const about_care = "Does any child under 14 have paid child care?"
pub const about_medical = "Who has medical bills that insurance doesn’t cover?"

pub const payee_field = "Who gets this money?"
pub const payer_field = "Who pays this money?"

// Opening a visit.

pub fn begin() -> BrowserTab {
  tab = open_tab("/")
  tab.click("Describe my home")
  tab
}

pub fn with_mia() -> BrowserTab {
  tab = begin()
  add(tab, "Mia", "Child or stepchild", age: "Under 14")
  tab
}

// A visitor who lives alone with no costs, and whose only income is pay in this band.
pub fn alone_earning(band: Str) -> BrowserTab {
  tab = begin()
  earn(tab, band)
  deny_costs(tab)
  tab
}

pub fn open_example() -> BrowserTab {
  tab = open_tab("/")
  tab.click("See an example")
  tab
}

pub fn open_visit(saved: Visit) -> BrowserTab { open_saved(json.encode(saved)) }

// Opens a tab whose storage has this text for its visit.
pub fn open_saved(text: Str) -> BrowserTab {
  tab = open_tab("/")
  tab.store(:session, "visit", text)
  tab.reload()
  tab
}

// Taking steps.

pub fn click_all(tab: BrowserTab, targets: [Str]) {
  for target in targets { tab.click(target) }
}

pub fn click_beside_dialog(tab: BrowserTab) {
  tab.point_at(css("dialog"), -40.0, 20.0)
  tab.pointer_down()
  tab.pointer_up()
}

pub fn add(
  tab: BrowserTab,
  name: Str,
  relation: Str,
  age: Str = "18 to 64",
  place: Str = "With you",
) {
  tab.click("Add someone")
  tab.type("First name or nickname", name)
  click_all(tab, [relation, age, place, "Save"])
}

// Goes to the questions, and gives her own pay as `report` does.
pub fn earn(tab: BrowserTab, amount: Str) {
  tab.click("Income")
  report(tab, "Pay from work", amount)
}

// Ticks one line of a list, and gives its amount. That's either a band, such as "$0–$250", or an
// exact figure with no dollar sign, such as "1,300".
pub fn report(tab: BrowserTab, line: Str, amount: Str, paid_to: Str? = none) {
  click_all(tab, [line, "Continue"])
  if paid_to is some(name) { tab.type(payee_field, name) }
  if amount.starts_with("$") { tab.click("{amount} a month") } else { give_exactly(tab, amount) }
}

// Answers an exact question.
pub fn give_figure(tab: BrowserTab, amount: Str) {
  tab.type("Amount", amount)
  tab.click("Continue")
}

pub fn give_range(tab: BrowserTab, from: Str, to: Str) {
  tab.click("Give my own range")
  tab.type("From", from)
  tab.type("To", to)
  tab.click("Use this range")
}

// Answers a rough question with an exact figure.
pub fn give_exactly(tab: BrowserTab, amount: Str) { give_range(tab, amount, amount) }

// Answers None to each list of costs that comes up next.
pub fn deny_costs(tab: BrowserTab) {
  for title in [about_rent, about_care, about_medical] {
    if heading(tab) == title { tab.click("None of these") }
  }
}

// Says None to each list until this question comes up.
pub fn deny_until(tab: BrowserTab, title: Str) {
  while heading(tab) != title { tab.click("None of these") }
}

// Reading the page.

pub fn heading(tab: BrowserTab) -> Text { tab.texts(css("h1")).join("") }

// The text of each notice, newest first, without its close button.
pub fn notice_texts(tab: BrowserTab) -> List<Text> {
  tab.texts(css(".toast")).map(it => it.replace(" ×", ""))
}

// Each program's verdict and income after costs, from the board beside the questions.
pub fn standings(tab: BrowserTab) -> List<Text> {
  tab.texts(css(".board li > p b, .board .verdict, .board .after"))
    .chunks(3)
    .map(row => "{row[0]}: {row[1]} on {row[2]}")
}

// These two give the rows of the tables in "How we counted".
pub fn income_rows(tab: BrowserTab) -> List<Text> { rows(tab, "dialog .cell") }

pub fn cost_rows(tab: BrowserTab) -> List<Text> { rows(tab, ".cost-cell") }

fn rows(tab: BrowserTab, cells: Str) -> List<Text> {
  tab.texts(css(cells)).chunks(3).map(row => row.join(" | "))
}

// Her own list has come back with just these lines, and her pay is still as she gave it.
pub fn check_asked_again(tab: BrowserTab, lines: [Text], pay: Str) {
  expect heading(tab) == "Do you get any of these?" and tab.texts(css(".rows b")) == lines
  expect lines.all(it => tab.is_visible("Your {it.lower_ascii()}: Not asked yet"))
  expect tab.is_visible("Your pay: {pay}")
}

// The question is this list of people, and is asked for these programs.
pub fn check_list(tab: BrowserTab, title: Str, people: Str, asked_for: Str) {
  expect heading(tab) == title and tab.texts(css(".rows b")).join(", ") == people
  expect tab.texts(css(".why")) == ["We’re asking for {asked_for}."]
}
