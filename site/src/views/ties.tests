import test_tabs { css }
import ../keeping/frozen { FrozenPages }
import ./helpers { add, begin, click_all, open_example }

with test_tabs, FrozenPages = helpers.NoneFrozen {}

test "ticking who shares meals lays their place, and changes who counts for groceries" {
  tab = begin()
  add(tab, "Rosa", "Parent")
  add(tab, "Sam", "Housemate or friend")
  tab.click("Continue")
  expect tab.texts(css(".counted")) == ["You", "Rosa"]
  tab.click("Sam shares your meals")
  expect tab.count(css(".bowl")) == 3
  tab.click("Rosa shares your meals")
  expect tab.texts(css(".counted")) == ["You", "Sam"]
  expect tab.count(css(".bowl")) == 2
}

test "saying who depends on whom draws an arrow, and changes who counts for health care" {
  tab = begin()
  add(tab, "Rosa", "Parent", place: "Somewhere else")
  tab.click("Support")
  tab.type("Rosa depends on", "You")
  expect tab.texts(css(".counted")) == ["You", "Rosa"] and tab.count(css(".arrowhead")) == 1
  tab.type("Rosa depends on", "Nobody listed")
  expect tab.texts(css(".counted")) == ["You"] and tab.count(css(".arrowhead")) == 0
}

test "someone on her own is told that there's nothing to answer" {
  tab = begin()
  click_all(tab, ["Continue", "Continue"])
  expect tab.is_visible("You haven’t listed anyone else, so there’s nothing to answer here.")
  tab.click("Back")
  expect tab.is_visible("You live alone, so there’s nothing to answer here.")
  expect tab.is_focused(css("h1"))
}

test "someone who leaves the table stands beyond those who are at it" {
  tab = open_example()
  click_all(tab, ["Meals", "Lily shares your meals"])
  expect tab.texts(css(".someone")) == ["You", "Marco", "Rosa", "Lily", "Theo", "Sam", "Nina"]
}

test "an arrow ends above the person who is depended on" {
  tab = begin()
  add(tab, "Rosa", "Parent")
  tab.click("Support")
  tab.type("You depend on", "Rosa")
  rosa = tab.bounding_box(css(".someone", text: "Rosa"))
  expect rosa.x < tab.bounding_box(css(".arrowhead")).x < rosa.x + rosa.width
}

test "meals are asked about for everyone at home, and support for everyone listed" {
  tab = open_example()
  tab.click("Meals")
  expect tab.texts(css(".rows b")) == ["Lily", "Marco", "Rosa", "Theo", "Sam"]
  tab.click("Support")
  expect tab.texts(css(".rows b")) == ["You", "Lily", "Marco", "Rosa", "Theo", "Sam", "Nina"]
}

test "a person can be said to depend on anyone else, and that choice is shown again" {
  tab = begin()
  add(tab, "Al", "Spouse")
  add(tab, "Bo", "Child or stepchild", age: "Under 14")
  tab.click("Support")
  expect tab.texts(css("[aria-label='Bo depends on'] option")) == ["Nobody listed", "You", "Al"]
  tab.type("Bo depends on", "Al")
  tab.reload()
  expect tab.value("Bo depends on") == "1"
  expect tab.texts(css(".counted")) == ["You", "Al", "Bo"]
}
