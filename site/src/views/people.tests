import test_tabs { css, role }
import ../keeping/frozen { FrozenPages }
import ./helpers { add, begin, click_all, click_beside_dialog }

with test_tabs, FrozenPages = helpers.NoneFrozen {}

test "people are added, corrected and removed, in the list and in the picture" {
  tab = begin()
  add(tab, "Nina", "Child or stepchild", place: "Somewhere else")
  add(tab, "Sam", "Housemate or friend")
  expect tab.texts(css(".who small"))[1] == "Child or stepchild · 18 to 64 · lives elsewhere"
  expect tab.texts(css(".someone")) == ["You", "Sam", "Nina"]
  click_all(tab, ["Edit Nina", "With you", "Save"])
  expect tab.texts(css(".someone")) == ["You", "Nina", "Sam"]
  click_all(tab, ["Remove Sam", "Cancel", "Remove Nina", "Remove"])
  expect tab.texts(css(".who b")) == ["You", "Sam"]
}

test "a half-filled form says what's missing, and adds nobody if it's left" {
  tab = begin()
  click_all(tab, ["Add someone", "Save"])
  expect tab.is_visible("Choose who they are to you.")
  click_all(tab, ["Parent", "Save"])
  expect tab.is_visible("Choose their age.")
  click_all(tab, ["65 or older", "Save"])
  expect tab.is_visible("Give a first name or a nickname.")
  tab.press("escape")
  expect tab.texts(css(".who b")) == ["You"]
  tab.click("Add someone")
  expect not tab.is_checked("Parent")
}

test "the same person can't be added twice" {
  tab = begin()
  add(tab, "Rosa", "Parent")
  add(tab, "rosa", "Other relative")
  expect tab.has_text(role(:alert), "already on your list")
  tab.click("Cancel")
  expect tab.texts(css(".who b")) == ["You", "Rosa"]
}

test "a second partner, a parent under 18 and a change to a taken name each get their reason" {
  tab = begin()
  add(tab, "Al", "Spouse")
  add(tab, "Bo", "Unmarried partner")
  expect tab.is_visible("You’ve already listed a spouse or partner.")
  click_all(tab, ["Parent", "14 to 17", "Save"])
  expect tab.is_visible("A spouse, partner or parent has to be 18 or older.")
  click_all(tab, ["65 or older", "Save", "Edit Bo"])
  tab.type("First name or nickname", "al")
  tab.click("Save")
  expect tab.has_text(role(:alert), "already on your list")
  tab.click("Cancel")
  expect tab.texts(css(".who b")) == ["You", "Al", "Bo"]
  expect tab.texts(css(".who small")) == ["18 to 64", "Spouse · 18 to 64", "Parent · 65 or older"]
}

test "the form offers the visitor only an adult's ages, and can't make anyone else the visitor" {
  tab = begin()
  tab.click("Edit You")
  expect tab.texts(css("dialog .pills label")) == ["18 to 64", "65 or older"]
  click_all(tab, ["65 or older", "Save"])
  expect tab.texts(css(".who small")) == ["65 or older"]
  tab.click("Add someone")
  expect tab.texts(css("dialog .pills label")) == [
    "Spouse", "Unmarried partner", "Child or stepchild", "Parent", "Other relative",
    "Housemate or friend", "Under 14", "14 to 17", "18 to 64", "65 or older", "With you",
    "Somewhere else",
  ]
}

test "saving someone's form untouched changes nothing about them" {
  tab = begin()
  add(tab, "Nina", "Other relative", age: "14 to 17", place: "Somewhere else")
  click_all(tab, ["Edit Nina", "Save"])
  expect tab.texts(css(".who small"))[1] == "Other relative · 14 to 17 · lives elsewhere"
}

test "a stray space doesn't let the same person be added twice" {
  tab = begin()
  add(tab, "Mary Ann", "Parent")
  add(tab, "Mary  Ann", "Parent")
  expect tab.texts(css(".who b")) == ["You", "Mary Ann"]
  expect tab.has_text(role(:alert), "already on your list")
}

test "a click that misses the form doesn't throw away what's in it" {
  tab = begin()
  tab.click("Add someone")
  tab.type("First name or nickname", "Rosa")
  click_all(tab, ["Parent", "65 or older"])
  click_beside_dialog(tab)
  tab.click("Save")
  expect tab.texts(css(".who b")) == ["You", "Rosa"]
}
