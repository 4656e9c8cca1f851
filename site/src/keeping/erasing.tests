// Nothing that's erased comes back by way of storage, Undo, a notice or an old copy of the visit.
// The scripts in test/ try the same with a real Chromium's Back and Forward.
import json
import test_tabs { BrowserTab, TabStorageArea, css, open_blank_tab, open_tab }
import ./frozen { FrozenPages }
import ../rules/example
import ../views/helpers {
  add, alone_earning, begin, click_all, heading, open_example, open_visit, with_mia,
}
import ../visit { Visit }

with test_tabs, FrozenPages = helpers.NoneFrozen {}

test "a visit outlasts a reload, stays in its own tab, and is erased by starting over" {
  tab = begin()
  add(tab, "Rosa", "Parent")
  tab.reload()
  expect tab.texts(css(".who b")) == ["You", "Rosa"]
  expect open_tab("/").is_visible("Describe my home")
  expect (tab.stored(:session, "visit") else "").contains("Rosa")
  click_all(tab, ["Start over", "Erase", "Describe my home"])
  expect tab.texts(css(".who b")) == ["You"]
  expect not (tab.stored(:session, "visit") else "").contains("Rosa")
}

test "an erased visit doesn't come back for the next visitor, even if nothing can be saved" {
  tab = begin()
  add(tab, "Rosa", "Parent")
  tab.set_storage_full(true)
  click_all(tab, ["Start over", "Erase"])
  tab.reload()
  expect tab.is_visible("Describe my home")
}

test "a removed person's money goes with them, and isn't handed to the next one added" {
  tab = open_example()
  expect (tab.stored(:session, "visit") else "").contains("109000")
  click_all(tab, ["People", "Remove Rosa", "Remove"])
  expect not (tab.stored(:session, "visit") else "").contains("109000")
  add(tab, "Rosa", "Parent")
  tab.click("Results")
  expect tab.is_visible("Rosa’s pension or disability pay: Not asked yet")
}

fn all_that_is_stored(tab: BrowserTab) -> Text {
  TabStorageArea.all
    .flat_map(area => tab.stored_keys(area).filter_map(name => tab.stored(area, name)))
    .join("")
}

// A slot keeps a spare copy of any text that it can't read, or that has fields it doesn't know.
type Mishap = nothing | storage_full | unreadable_text | unknown_field

test "whoever is erased is left nowhere in storage, whatever has happened to it" {
  text = json.encode(Visit { step: :people, home: example.family, said: example.replies() })
  mishap = Mishap.all[each(0..4)]
  tab = open_tab("/")
  tab.store(:session, "visits elsewhere", "another page's")
  tab.store(:session, "visit", match mishap {
    :nothing | :storage_full => text
    :unreadable_text => text.replace("parent", "aunt")
    :unknown_field => text.replace(`"step"`, `"adviser":"Jo","step"`)
  })

  tab.reload()
  if mishap == :unreadable_text {
    click_all(tab, ["See an example", "Meals", "Sam shares your meals", "People"])
  }

  tab.set_storage_full(mishap == :storage_full)
  traces = ["Rosa", "109000"]
  expect traces.all(it => all_that_is_stored(tab).contains(it))

  (button, yes, still_shown) =
    each(("Start over", "Erase", "Describe my home"), ("Remove Rosa", "Remove", "Remove Theo"))
  click_all(tab, [button, yes])
  expect not traces.any(it => all_that_is_stored(tab).contains(it))
  expect tab.is_visible(still_shown)
  expect tab.stored(:session, "visits elsewhere") == "another page's"
}

test "Undo never brings up the last visitor's answers" {
  tab = alone_earning("$500–$1,000")
  click_all(tab, ["Start over", "Erase", "Describe my home", "Income", "Back"])
  expect heading(tab) == "Who depends on whom?"
}

test "Undo is gone once another page of this tab has changed the visit" {
  tab = alone_earning("$500–$1,000")
  expect tab.is_visible("Undo")
  tab.store(:session, "visit", `{"step":"income"}`)
  tab.click("Income")
  expect heading(tab) == "Do you get any of these?" and not tab.is_visible("Undo")
}

test "Undo can't bring back the money of someone who was removed" {
  tab = open_example()
  click_all(tab, ["Your pay: $1,180", "There isn’t any", "Income"])
  expect tab.is_visible("Undo")
  click_all(tab, ["People", "Remove Rosa", "Remove", "Income"])
  expect not tab.is_visible("Undo")
}

test "a notice that names someone doesn't outlast starting over" {
  tab = with_mia()
  click_all(tab, ["Edit Mia", "18 to 64", "Save"])
  expect tab.screen().contains("Mia no longer depends on you")
  click_all(tab, ["Start over", "Erase"])
  expect not tab.screen().contains("Mia")
}

// Each of these leaves a notice, or something to undo.
type Deed = correct_age | add_spouse | change_answer | remove_person

fn Deed.carry_out(self, tab: BrowserTab) {
  match self {
    :correct_age => click_all(tab, ["People", "Edit Lily", "18 to 64", "Save"])
    :add_spouse => {
      tab.click("People")
      add(tab, "Dan", "Spouse")
    }
    :change_answer => click_all(tab, ["Income", "Your pay: $1,180", "I don’t know"])
    :remove_person => click_all(tab, ["People", "Remove Rosa", "Remove"])
  }
}

fn every_screen(tab: BrowserTab) -> List<Text> {
  [tab.screen()] + ["Describe my home", "Meals", "Support", "Income", "Results"].map(target => {
    tab.click(target)
    tab.screen()
  })
}

test "after starting over, every screen is as it is in a new tab, whatever she did last" {
  set_time_limit(2m)
  first = each(0..Deed.all.size)
  tab = open_example()
  for at in 0..Deed.all.size { Deed.all[(first + at) % Deed.all.size].carry_out(tab) }
  click_all(tab, ["Start over", "Erase"])
  expect every_screen(tab) == every_screen(open_tab("/"))
}

// Chromium can give a page the tab's storage as it was when an earlier page last had it.
fn copy_storage(tab: BrowserTab) -> Map<Text, Text?> {
  Map.of(tab.stored_keys(:session), name => (name, tab.stored(:session, name)))
}

fn load_with(tab: BrowserTab, old_copy: Map<Text, Text?>) {
  for name in tab.stored_keys(:session) + old_copy.keys() {
    tab.store(:session, name, old_copy.get(name) else none, is_heard: false)
  }

  tab.reload()
}

test "no old copy of the tab's storage brings back an erased visit" {
  set_time_limit(2m)
  tab = open_visit(Visit { step: :people, home: example.family, said: example.replies() })
  var old_copies = [copy_storage(tab)].list()
  for deed in Deed.all {
    deed.carry_out(tab)
    old_copies.push(copy_storage(tab))
  }

  click_all(tab, ["Start over", "Erase", "Describe my home"])
  add(tab, "Jo", "Parent")
  for old_copy in old_copies {
    load_with(tab, old_copy)
    expect tab.is_visible("Describe my home") and not all_that_is_stored(tab).contains("Marco")
  }
}

test "starting over in a duplicate of the tab erases the first tab too, without a reload" {
  first = with_mia()
  duplicate = open_tab("/")
  load_with(duplicate, copy_storage(first))
  expect duplicate.is_visible("Edit Mia") and all_that_is_stored(first).contains("Mia")
  click_all(duplicate, ["Start over", "Erase"])
  expect first.is_visible("Describe my home") and not all_that_is_stored(first).contains("Mia")
}

test "an old copy of the tab's storage doesn't pass for her latest answers" {
  warning = "This is an earlier copy of your visit"
  tab = open_example()
  old_copy = copy_storage(tab)
  tab.click("Meals")
  load_with(tab, old_copy)
  expect not tab.screen().contains(warning)

  Deed.all[each(0..4)].carry_out(tab)
  latest = copy_storage(tab)
  load_with(tab, old_copy)
  expect tab.screen().contains(warning)
  load_with(tab, latest)
  expect not tab.screen().contains(warning)
}

test "the device keeps nothing that she said, and no more than 100 ids" {
  earlier = List.filled_by(100, id => "\"{id}\":\"erased\"")
  tab = open_blank_tab()
  tab.store(:local, "visit-fates", "\{{earlier.join(",")}}")
  tab.visit("/")
  tab.click("See an example")
  fates = tab.stored(:local, "visit-fates") else ""
  expect tab.stored_keys(:local) == ["visit-fates"] and fates.ends_with(`":{"changed":1}}`)
  expect fates.split(',').list().size == 100 and fates.starts_with(`{"1":"erased",`)
}
