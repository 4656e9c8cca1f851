// How a saved visit opens, including one that an earlier version of the page saved.
import test_tabs { css }
import ./keeping/frozen { FrozenPages }
import ./views/helpers { add, begin, click_all, deny_costs, open_saved, open_visit }

with test_tabs, FrozenPages = helpers.NoneFrozen {}

test "a saved visit that breaks a household's rules isn't screened" {
  tab = begin()
  add(tab, "Al", "Spouse")
  add(tab, "Bo", "Parent")
  text = tab.stored(:session, "visit") else panic("nothing was saved")
  tab.store(:session, "visit", text.replace("parent", "relative"))
  tab.reload()
  expect tab.is_visible("Other relative · 18 to 64")
  tab.store(:session, "visit", text.replace("parent", each("spouse", "visitor")))
  tab.reload()
  expect tab.is_visible("Describe my home")
}

test "the example doesn't replace a visit that has anything in it, even from the first screen" {
  visit = each(Visit { home: example.family }, Visit { said: example.replies() })
  tab = open_visit(visit)
  tab.click("See an example")
  expect tab.stored(:session, "visit") == json.encode(visit)
}

test "a finished visit that has no answer for a young child opens, and asks for it" {
  var earlier = example.replies()
  earlier.forget(example.family.people[1].id)
  tab = open_visit(Visit { step: :results, home: example.family, said: earlier })
  expect tab.texts(css("[data-program=pantry] .missing p")) == [
    "Still to find out: Lily’s pension or disability pay, your rent, Lily’s child care and 2 more.",
  ]
  click_all(tab, ["Answer now for Full Pantry", "None of these"])
  deny_costs(tab)
  tab.click("See my results")
  expect tab.texts(css("h1")) == ["You could get about $813 a month in help."]
}

test "a visit that was saved before there were payers opens with none named" {
  tab = open_saved(
    [
      `{"step":"results","home":{"people":[{"id":0,"name":"You","relation":"visitor","age":"adult",`,
      `"lives_here":true,"shares_meals":false},{"id":1,"name":"Tom","relation":"unrelated",`,
      `"age":"adult","lives_here":true,"shares_meals":false}],"next_id":2},"said":{"given":[`,
      `[{"person":0,"kind":"support"},{"exact":40000}],[{"person":0,"kind":"rent"},"unknown"]],`,
      `"payees":[[{"person":0,"kind":"rent"},1]]},"is_example":false}`,
    ].join("")
  )
  expect tab.is_visible("Your child support: $400")
  expect tab.is_visible("Your rent: Not known, paid to Tom")
}

test "a visit that was saved before there were costs or other income opens with them unasked" {
  tab = open_saved(
    [
      `{"step":"results","home":{"people":[{"id":0,"name":"You","relation":"visitor","age":"adult",`,
      `"lives_here":true,"shares_meals":false}],"next_id":1},"said":{"given":[`,
      `[{"person":0,"kind":"pay"},{"exact":220000}],[{"person":0,"kind":"pension"},"nothing"],`,
      `[{"person":0,"kind":"unemployment"},"nothing"],[{"person":0,"kind":"support"},"nothing"]]},`,
      `"is_example":false}`,
    ].join("")
  )
  expect tab.is_visible("Your pay: $2,200") and tab.is_visible("Your rent: Not asked yet")
  expect tab.is_visible("Your other income: Not asked yet")
  click_all(tab, ["Income", "None of these", "Results"])
  expect tab.is_visible("Your other income: None")
  expect tab.texts(css(".missing p")) == ["Still to find out: your rent."]
}
