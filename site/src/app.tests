import test_tabs { css, open_tab }
import ./views/helpers { click_all, open_example }

with test_tabs

test "the first screen lights up the people whom each program counts" {
  tab = open_tab("/")
  expect tab.texts(css(".picture .counted")) == ["You", "Lily", "Marco", "Rosa"]
  expect tab.is_visible("Full Pantry counts 4 people here")
  tab.click("Clinic Card")
  expect tab.texts(css(".picture .counted")) == ["You", "Lily", "Marco", "Nina"]
  tab.click("Fair Fare")
  expect tab.is_visible("Fair Fare counts 1 person here")
}

test "leaving the example asks first only if it was changed" {
  tab = open_example()
  click_all(tab, ["Start over", "See this family’s results", "Meals", "Sam shares your meals"])
  click_all(tab, ["Start over", "Cancel"])
  expect tab.is_checked("Sam shares your meals")
}
