// Steps that the page tests share.
import test_tabs { BrowserTab, css, open_tab }
import ../frozen { FrozenPages }

pub data NoneFrozen {}

pub NoneFrozen is FrozenPages {
  fn discard_older(self) -> FrozenPages.discard_older { :ok }
}

pub fn begin() -> BrowserTab {
  tab = open_tab("/")
  tab.click("Describe my home")
  tab
}

pub fn add(
  tab: BrowserTab,
  name: Str,
  relation: Str,
  age: Str = "18 to 64",
  place: Str = "With you",
) {
  tab.click("Add someone")
  tab.type("First name or nickname", name)
  for choice in [relation, age, place, "Save"] { tab.click(choice) }
}

pub fn click_all(tab: BrowserTab, targets: [Str]) {
  for target in targets { tab.click(target) }
}

pub fn heading(tab: BrowserTab) -> Text { tab.texts(css("h1")).join("") }

pub const finished = "That’s all we need to ask."
pub const about_rent = "Who pays rent or a mortgage?"
pub const about_care = "Does any child under 14 have paid child care?"
pub const about_medical = "Who has medical bills that insurance doesn’t cover?"

// Answers None to each list of costs that comes up next.
pub fn deny_costs(tab: BrowserTab) {
  for title in [about_rent, about_care, about_medical] {
    if heading(tab) == title { tab.click("None of these") }
  }
}

// A visitor who lives alone with no costs, and whose only income is pay in this band.
pub fn alone_earning(band: Str) -> BrowserTab {
  tab = begin()
  click_all(tab, ["Income", "Pay from work", "Continue", "{band} a month"])
  deny_costs(tab)
  tab
}

pub fn give_figure(tab: BrowserTab, amount: Str) {
  tab.type("Amount", amount)
  tab.click("Continue")
}

pub fn give_range(tab: BrowserTab, from: Str, to: Str) {
  tab.click("Give my own range")
  tab.type("From", from)
  tab.type("To", to)
  tab.click("Use this range")
}

// Answers a rough question with an exact figure.
pub fn give_exactly(tab: BrowserTab, amount: Str) { give_range(tab, amount, amount) }

pub const payee_field = "Who gets this money?"
pub const payer_field = "Who pays this money?"

// Says None to each list until this question comes up.
pub fn deny_until(tab: BrowserTab, title: Str) {
  while heading(tab) != title { tab.click("None of these") }
}

// Each program's verdict and income after costs, from the board beside the questions.
pub fn standings(tab: BrowserTab) -> List<Text> {
  tab.texts(css(".board li > p b, .board .verdict, .board .after"))
    .chunks(3)
    .map(row => "{row[0]}: {row[1]} on {row[2]}")
}

// The rows of the table of costs in "How we counted".
pub fn cost_rows(tab: BrowserTab) -> List<Text> {
  tab.texts(css(".cost-cell")).chunks(3).map(row => row.join(" | "))
}

pub fn open_example() -> BrowserTab {
  tab = open_tab("/")
  tab.click("See an example")
  tab
}

pub fn click_beside_dialog(tab: BrowserTab) {
  tab.point_at(css("dialog"), -40.0, 20.0)
  tab.pointer_down()
  tab.pointer_up()
}
