import test_tabs { css, open_tab, role }
import ./helpers { add, begin }

with test_tabs

test "people are added, corrected and removed, in the list and in the picture" {
  tab = begin()
  add(tab, "Nina", "Child or stepchild", place: "Somewhere else")
  add(tab, "Sam", "Housemate or friend")
  expect tab.texts(css(".who small"))[1] == "Child or stepchild · 18 to 64 · lives elsewhere"
  expect tab.texts(css(".someone")) == ["You", "Sam", "Nina"]
  for target in ["Edit Nina", "With you", "Save"] { tab.click(target) }
  expect tab.texts(css(".someone")) == ["You", "Nina", "Sam"]
  for target in ["Remove Sam", "Cancel", "Remove Nina", "Remove"] { tab.click(target) }
  expect tab.texts(css(".who b")) == ["You", "Sam"]
}

test "a half-filled form says what's missing, and adds nobody if it's left" {
  tab = begin()
  for target in ["Add someone", "Save"] { tab.click(target) }
  expect tab.is_visible("Choose who they are to you.")
  for target in ["Parent", "Save"] { tab.click(target) }
  expect tab.is_visible("Choose their age.")
  for target in ["65 or older", "Save"] { tab.click(target) }
  expect tab.is_visible("Give a first name or a nickname.")
  tab.press("escape")
  expect tab.texts(css(".who b")) == ["You"]
  tab.click("Add someone")
  expect not tab.is_checked("Parent")
}

test "the same person can't be added twice" {
  tab = begin()
  add(tab, "Rosa", "Parent")
  add(tab, "rosa", "Other relative")
  expect tab.has_text(role(:alert), "already on your list")
  tab.click("Cancel")
  expect tab.texts(css(".who b")) == ["You", "Rosa"]
}

test "a visit outlasts a reload, stays in its own tab, and is erased by starting over" {
  tab = begin()
  add(tab, "Rosa", "Parent")
  tab.reload()
  expect tab.texts(css(".who b")) == ["You", "Rosa"]
  expect open_tab("/").is_visible("Describe my home")
  expect (tab.stored(:session, "visit") else "").contains("Rosa")
  for target in ["Start over", "Erase", "Describe my home"] { tab.click(target) }
  expect tab.texts(css(".who b")) == ["You"]
  expect not (tab.stored(:session, "visit") else "").contains("Rosa")
}
