// Steps that the page tests share.
import test_tabs { BrowserTab, css, open_tab }

pub fn begin() -> BrowserTab {
  tab = open_tab("/")
  tab.click("Describe my home")
  tab
}

pub fn add(
  tab: BrowserTab,
  name: Str,
  relation: Str,
  age: Str = "18 to 64",
  place: Str = "With you",
) {
  tab.click("Add someone")
  tab.type("First name or nickname", name)
  for choice in [relation, age, place, "Save"] { tab.click(choice) }
}

pub fn click_all(tab: BrowserTab, targets: [Str]) {
  for target in targets { tab.click(target) }
}

pub fn heading(tab: BrowserTab) -> Text { tab.texts(css("h1")).join("") }

// A visitor who lives alone, and whose only income is pay in this band.
pub fn alone_earning(band: Str) -> BrowserTab {
  tab = begin()
  click_all(tab, ["Income", "Pay from work", "Continue", "{band} a month"])
  tab
}

pub fn give_figure(tab: BrowserTab, amount: Str) {
  tab.type("Amount", amount)
  tab.click("Continue")
}

// Answers a rough question with an exact figure.
pub fn give_exactly(tab: BrowserTab, amount: Str) {
  tab.click("Give my own range")
  for end in ["From", "To"] { tab.type(end, amount) }
  tab.click("Use this range")
}

// Each program's verdict and income, from the board beside the questions.
pub fn standings(tab: BrowserTab) -> List<Text> {
  tab.texts(css(".board li > p b, .board .verdict, .board .income"))
    .chunks(3)
    .map(row => "{row[0]}: {row[1]} on {row[2]}")
}

pub fn open_example() -> BrowserTab {
  tab = open_tab("/")
  tab.click("See an example")
  tab
}

pub fn click_beside_dialog(tab: BrowserTab) {
  tab.point_at(css("dialog"), -40.0, 20.0)
  tab.pointer_down()
  tab.pointer_up()
}
