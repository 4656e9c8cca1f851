import test_tabs { BrowserTab, css, open_tab, role, wait }
import ../frozen { FrozenPages }
import ./helpers {
  add, begin, click_all, click_beside_dialog, deny_until, earn, finished, with_mia,
}

with test_tabs, FrozenPages = helpers.NoneFrozen {}

test "people are added, corrected and removed, in the list and in the picture" {
  tab = begin()
  add(tab, "Nina", "Child or stepchild", place: "Somewhere else")
  add(tab, "Sam", "Housemate or friend")
  expect tab.texts(css(".who small"))[1] == "Child or stepchild · 18 to 64 · lives elsewhere"
  expect tab.texts(css(".someone")) == ["You", "Sam", "Nina"]
  click_all(tab, ["Edit Nina", "With you", "Save"])
  expect tab.texts(css(".someone")) == ["You", "Nina", "Sam"]
  click_all(tab, ["Remove Sam", "Cancel", "Remove Nina", "Remove"])
  expect tab.texts(css(".who b")) == ["You", "Sam"]
}

test "a half-filled form says what's missing, and adds nobody if it's left" {
  tab = begin()
  click_all(tab, ["Add someone", "Save"])
  expect tab.is_visible("Choose who they are to you.")
  click_all(tab, ["Parent", "Save"])
  expect tab.is_visible("Choose their age.")
  click_all(tab, ["65 or older", "Save"])
  expect tab.is_visible("Give a first name or a nickname.")
  tab.press("escape")
  expect tab.texts(css(".who b")) == ["You"]
  tab.click("Add someone")
  expect not tab.is_checked("Parent")
}

test "the same person can't be added twice" {
  tab = begin()
  add(tab, "Rosa", "Parent")
  add(tab, "rosa", "Other relative")
  expect tab.has_text(role(:alert), "already on your list")
  tab.click("Cancel")
  expect tab.texts(css(".who b")) == ["You", "Rosa"]
}

test "a visit outlasts a reload, stays in its own tab, and is erased by starting over" {
  tab = begin()
  add(tab, "Rosa", "Parent")
  tab.reload()
  expect tab.texts(css(".who b")) == ["You", "Rosa"]
  expect open_tab("/").is_visible("Describe my home")
  expect (tab.stored(:session, "visit") else "").contains("Rosa")
  click_all(tab, ["Start over", "Erase", "Describe my home"])
  expect tab.texts(css(".who b")) == ["You"]
  expect not (tab.stored(:session, "visit") else "").contains("Rosa")
}

test "a second partner, a parent under 18 and a change to a taken name each get their reason" {
  tab = begin()
  add(tab, "Al", "Spouse")
  add(tab, "Bo", "Unmarried partner")
  expect tab.is_visible("You’ve already listed a spouse or partner.")
  click_all(tab, ["Parent", "14 to 17", "Save"])
  expect tab.is_visible("A spouse, partner or parent has to be 18 or older.")
  click_all(tab, ["65 or older", "Save", "Edit Bo"])
  tab.type("First name or nickname", "al")
  tab.click("Save")
  expect tab.has_text(role(:alert), "already on your list")
  tab.click("Cancel")
  expect tab.texts(css(".who b")) == ["You", "Al", "Bo"]
  expect tab.texts(css(".who small")) == ["18 to 64", "Spouse · 18 to 64", "Parent · 65 or older"]
}

test "the form offers the visitor only an adult's ages, and can't make anyone else the visitor" {
  tab = begin()
  tab.click("Edit You")
  expect tab.texts(css("dialog .pills label")) == ["18 to 64", "65 or older"]
  click_all(tab, ["65 or older", "Save"])
  expect tab.texts(css(".who small")) == ["65 or older"]
  tab.click("Add someone")
  expect tab.texts(css("dialog .pills label")) == [
    "Spouse", "Unmarried partner", "Child or stepchild", "Parent", "Other relative",
    "Housemate or friend", "Under 14", "14 to 17", "18 to 64", "65 or older", "With you",
    "Somewhere else",
  ]
}

test "saving someone's form untouched changes nothing about them" {
  tab = begin()
  add(tab, "Nina", "Other relative", age: "14 to 17", place: "Somewhere else")
  click_all(tab, ["Edit Nina", "Save"])
  expect tab.texts(css(".who small"))[1] == "Other relative · 14 to 17 · lives elsewhere"
}

test "a saved visit that breaks a household's rules isn't screened" {
  tab = begin()
  add(tab, "Al", "Spouse")
  add(tab, "Bo", "Parent")
  saved = tab.stored(:session, "visit") else panic("nothing was saved")
  tab.store(:session, "visit", saved.replace("parent", "relative"))
  tab.reload()
  expect tab.is_visible("Other relative · 18 to 64")
  tab.store(:session, "visit", saved.replace("parent", each("spouse", "visitor")))
  tab.reload()
  expect tab.is_visible("Describe my home")
}

test "an erased visit doesn't come back for the next visitor, even if nothing can be saved" {
  tab = begin()
  add(tab, "Rosa", "Parent")
  tab.set_storage_full(true)
  click_all(tab, ["Start over", "Erase"])
  tab.reload()
  expect tab.is_visible("Describe my home")
}

test "a notice that names someone doesn't outlast starting over" {
  tab = with_mia()
  click_all(tab, ["Edit Mia", "18 to 64", "Save"])
  expect tab.screen().contains("Mia no longer depends on you")
  click_all(tab, ["Start over", "Erase"])
  expect not tab.screen().contains("Mia")
}

test "a stray space doesn't let the same person be added twice" {
  tab = begin()
  add(tab, "Mary Ann", "Parent")
  add(tab, "Mary  Ann", "Parent")
  expect tab.texts(css(".who b")) == ["You", "Mary Ann"]
  expect tab.has_text(role(:alert), "already on your list")
}

test "a click that misses the form doesn't throw away what's in it" {
  tab = begin()
  tab.click("Add someone")
  tab.type("First name or nickname", "Rosa")
  click_all(tab, ["Parent", "65 or older"])
  click_beside_dialog(tab)
  tab.click("Save")
  expect tab.texts(css(".who b")) == ["You", "Rosa"]
}

// Reads the toasts without their close buttons, and waits for them to go.
fn news(tab: BrowserTab) -> Text {
  text = tab.texts(css(".toast")).join(" ").replace(" ×", "")
  wait(1m)
  text
}

fn counted_by(tab: BrowserTab, program: Str) -> List<Text> {
  tab.click(program)
  tab.texts(css(".counted"))
}

test "a correction redoes the first guesses, and says what else changed" {
  tab = begin()
  add(tab, "Sam", "Child or stepchild", age: "Under 14")
  click_all(tab, ["Edit Sam", "Housemate or friend", "18 to 64", "Save"])
  expect news(tab)
    == "We’ve guessed again: Sam no longer shares your meals and no longer depends on you."
  add(tab, "Leo", "Child or stepchild")
  click_all(tab, ["Edit Leo", "14 to 17", "Save"])
  expect news(tab) == "We’ve guessed again: Leo now depends on you."
  expect counted_by(tab, "Full Pantry") == ["You", "Leo"]
  expect counted_by(tab, "Clinic Card") == ["You", "Leo"]
}

test "a correction keeps an answer that isn't the guess, and a new name changes neither" {
  tab = begin()
  add(tab, "Ana", "Other relative")
  tab.click("Support")
  tab.type("Ana depends on", "You")
  click_all(tab, ["People", "Edit Ana", "Housemate or friend", "Save"])
  expect news(tab) == "We’ve guessed again: Ana no longer shares your meals."
  expect counted_by(tab, "Full Pantry") == ["You"]
  expect counted_by(tab, "Clinic Card") == ["You", "Ana"]
  tab.click("Edit Ana")
  tab.type("First name or nickname", "Anita")
  tab.click("Save")
  expect news(tab) == ""
  expect counted_by(tab, "Full Pantry") == ["You"]
  expect counted_by(tab, "Clinic Card") == ["You", "Anita"]
}

test "she's told that someone now shares her meals only if they live with her" {
  (place, told) =
    each(("With you", "We’ve guessed again: Sam now shares your meals."), ("Somewhere else", ""))
  tab = begin()
  add(tab, "Sam", "Housemate or friend", place: each("With you", "Somewhere else"))
  click_all(tab, ["Edit Sam", "Other relative", place, "Save"])
  expect news(tab) == told
}

test "she's told to check the board that she gave, whenever her partner at home changes" {
  (with_dan, without_dan) = (
    "Rent or board now means what’s paid to you or Dan. Check it in Your answers, under Income.",
    "Rent or board now means what’s paid to you. Check it in Your answers, under Income.",
  )
  tab = begin()
  add(tab, "Kit", "Housemate or friend")
  add(tab, "Al", "Spouse")
  click_all(tab, ["Remove Al", "Remove"])
  expect news(tab) == ""
  click_all(tab, ["Income", "None of these", "None of these", "People"])
  add(tab, "Dan", "Spouse")
  expect news(tab) == with_dan
  for (choice, told) in [
    ("Unmarried partner", ""),
    ("Somewhere else", without_dan),
    ("With you", with_dan),
  ] {
    click_all(tab, ["Edit Dan", choice, "Save"])
    expect news(tab) == told
  }

  click_all(tab, ["Remove Dan", "Remove"])
  expect news(tab) == without_dan
}

test "her child depends on her again once her husband is removed, and she's told" {
  tab = begin()
  add(tab, "Dan", "Spouse")
  add(tab, "Mia", "Child or stepchild", age: "Under 14")
  add(tab, "Rosa", "Parent")
  tab.click("Support")
  for name in ["Mia", "Rosa"] { tab.type("{name} depends on", "Dan") }
  click_all(tab, ["People", "Remove Dan", "Remove"])
  told = news(tab)
  earn(tab, "2,200")
  deny_until(tab, finished)
  expect tab.texts(css(".board [data-program=clinic] :is(small, .verdict, .income, .limit)"))
    == ["You, Mia", "Likely", "$2,200", "$2,430"]
  expect told
    == "We’ve guessed again: Mia now depends on you, and Rosa now depends on nobody listed."
  tab.click("Support")
  expect tab.value("Mia depends on") == "0" and tab.value("Rosa depends on") == ""
}

test "she's told if she and others depended on the person removed" {
  (others, told) = each((0, "you now depend"), (1, "you and Al now depend"))
  tab = begin()
  for name in ["Ray", "Al"] { add(tab, name, "Housemate or friend") }
  tab.click("Support")
  for field in ["You depend on", "Al depends on"][..=others] { tab.type(field, "Ray") }
  click_all(tab, ["People", "Remove Ray", "Remove"])
  expect news(tab) == "We’ve guessed again: {told} on nobody listed."
}
