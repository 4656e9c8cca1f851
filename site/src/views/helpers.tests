// Steps that the page tests share.
import test_tabs { BrowserTab, open_tab }

pub fn begin() -> BrowserTab {
  tab = open_tab("/")
  tab.click("Describe my home")
  tab
}

pub fn add(
  tab: BrowserTab,
  name: Str,
  relation: Str,
  age: Str = "18 to 64",
  place: Str = "With you",
) {
  tab.click("Add someone")
  tab.type("First name or nickname", name)
  for choice in [relation, age, place, "Save"] { tab.click(choice) }
}
