import test_tabs { css, open_tab }

with test_tabs

test "the first screen lights up the people whom each program counts" {
  tab = open_tab("/")
  expect tab.texts(css(".picture .counted")) == ["You", "Lily", "Marco", "Rosa"]
  expect tab.is_visible("Full Pantry counts 4 people here")
  tab.click("Clinic Card")
  expect tab.texts(css(".picture .counted")) == ["You", "Lily", "Marco", "Nina"]
  tab.click("Fair Fare")
  expect tab.is_visible("Fair Fare counts 1 person here")
}
