// No claim says what a view draws. So these tests open random visits, and compare the screen with
// what the proved rules give. They spell out their own words, and don't borrow the views'.
import test_tabs { BrowserTab, TabStorageArea, css, open_blank_tab, open_tab }
import ./frozen { FrozenPages }
import ./rules/costs
import ./rules/household { Details }
import ./rules/income
import ./rules/membership
import ./rules/money
import ./rules/person { Relation, visitor_id }
import ./rules/programs { Program }
import ./rules/range { Cents, Range, Verdict }
import ./rules/samples
import ./rules/screening { Screening, screen_all }
import ./views/helpers { add, click_all, deny_costs, heading, open_example, open_saved, open_visit }

with test_tabs, FrozenPages = helpers.NoneFrozen {}

// A random visit in which this program counts several people, and gives this verdict.
fn sample(program: Program, verdict: Verdict) -> Visit {
  for attempt in 0..1000 {
    seed = 1000 * Int(program) + attempt
    people = samples.household_from(seed)
    visit = Visit { step: :results, home: people, said: samples.answers_from(seed, people) }
    found = visit.results()[Int(program)]
    if found.verdict == verdict and found.members.size > 1 { return visit }
  }

  panic("no sample has that verdict")
}

fn Visit.results(self) -> List<Screening> { screen_all(@home, @said) }

fn names(found: Screening) -> List<Text> { found.members.map(it => it.name) }

fn check_gauge(tab: BrowserTab, inside: Str, found: Screening) {
  is_unknown = found.income == Range.at_least(0)
  for (part, figure) in [(".income", found.income), (".after", found.after_costs)] {
    shown: Text = if is_unknown { "not known yet" } else { money.show_range(figure) }
    expect tab.texts(css("{inside} {part}")) == [shown]
  }

  expect tab.texts(css("{inside} .limit")) == [money.show(found.limit)]
  expect tab.texts(css("{inside} .verdict")).join("").lower_ascii() == found.verdict.name
}

fn check_results(tab: BrowserTab, visit: Visit) {
  expect tab.count(css("article")) == 6
  for found in visit.results() {
    card = "[data-group={found.verdict.name}] article[data-program={found.program.name}]"
    check_gauge(tab, card, found)
    expect tab.texts(css("{card} h3")) == [found.program.title]
    expect tab.texts(css("{card} .counted")).sorted() == names(found).sorted()
    expect tab.texts(css("{card} .worth")).join("").ends_with(" {money.show(found.worth())}")
    expect tab.count(css("{card} .missing")) == Int(found.verdict == :undecided)

    head_count = found.members.size.with_noun("person", "people")
    expect tab.texts(css("{card} .members")).join("").replace(" and ", ", ")
      == "Counts {head_count}: {names(found).join(", ").replace("You", "you")}."
  }
}

fn check_board(tab: BrowserTab, visit: Visit) {
  settled = visit.results().count(it => it.verdict is :likely | :unlikely)
  expect tab.is_visible("{settled} of 6 programs settled")
  for found in visit.results() {
    row = ".board li[data-program={found.program.name}]"
    check_gauge(tab, row, found)
    expect tab.texts(css("{row} small")) == [names(found).join(", ")]
  }
}

fn Visit.answer_words(self, source: Source) -> Text {
  is_wanted = @results().any(it => it.verdict == :undecided and it.uncertain.has(source))
  match @said.about(source) {
    :unasked if is_wanted => "Not asked yet"
    :unasked => "Skipped"
    :something if is_wanted => "Amount not asked yet"
    :something => "Amount skipped"
    :nothing => "None"
    :unknown => "Not known"
    :rough(given) | :only_rough(given) => money.show_range(given)
    :exact(amount) => money.show(amount)
  }
}

// Every income is there once, under the person who receives it, and then every cost.
fn check_answers(tab: BrowserTab, visit: Visit) {
  var receivers = List<Text>(), expected = List<Text>()
  for someone in visit.home.people {
    received = income.sources(visit.home).filter(it => {
      if it.kind == :board { someone.is_visitor() } else { it.person == someone.id }
    })

    if not received.is_empty() { receivers.push(someone.name) }
    expected += received.map(source => {
      payer = visit.said.payer(source) else return visit.answer_words(source)
      "{visit.answer_words(source)}, from {visit.home.name_of(payer).replace("You", "you")}"
    })
  }

  expect tab.texts(css(".incomes h4")) == receivers
  expect tab.texts(css(".incomes .answer span")) == expected
  expect tab.texts(css(".costs .answer span")) == costs.sources(visit.home).map(cost => {
    payee = visit.said.payee(cost) else return visit.answer_words(cost)
    "{visit.answer_words(cost)}, paid to {visit.home.name_of(payee).replace("You", "you")}"
  })
}

test "the results, the board and the answers show what the rules give" {
  visit = sample(Program.all[each(0..6)], each(Verdict.likely, :undecided, :unlikely))
  tab = open_visit(visit)
  check_results(tab, visit)
  tab.click("Income")
  check_board(tab, visit)
  check_answers(tab, visit)
}

test "the working lists just the people and the incomes behind the figures" {
  set_time_limit(2m)
  program = Program.all[each(0..6)]
  visit = sample(program, :undecided)
  found = visit.results()[Int(program)]
  tab = open_visit(visit)
  tab.click("How we counted {program.title}")
  check_gauge(tab, "dialog", found)
  expect tab.texts(css(".reasons .member b")) == names(found)
  expect tab.count(css(".reasons .member .sr-only", text: "Counted:")) == found.members.size
  expect tab.texts(css(".reasons small"))
    == visit.home.people.map(it => Text(membership.reason(program, visit.home, it).text))

  added = found.counted.filter(it => visit.said.about(it) != :nothing)
  cells = tab.texts(css("dialog .cell"))
  expect cells.chunks(3).filter(row => row[2] == "Yes").map(row => row[1])
    == added.map(it => visit.answer_words(it))
}

// A visit in which all else is None, but for `pay` of her own, so that only `source` is left to
// ask.
fn asking_about(home: Household, source: Source, given: Answer, pay: Cents) -> Visit {
  var replies = Answers {}
  for other in income.sources(home) + costs.sources(home) { replies.set(other, :nothing) }
  replies.set(Source { person: visitor_id, kind: :pay }, :exact(pay))
  replies.set(source, given)
  Visit { step: :income, home, said: replies }
}

// What the page says where this is ticked, given roughly, given exactly and changed.
fn words_about(home: Household, source: Source, pay: Cents = 0) -> List<Text> {
  any_amount = Answer.rough(Range.dollars(0, 9999))
  list = open_visit(asking_about(home, source, :unasked, pay))
  rough = open_visit(asking_about(home, source, :something, pay))
  exact = open_visit(asking_about(home, source, any_amount, pay))
  expect heading(rough).starts_with("Roughly") and heading(exact).starts_with("Exactly")
  questions = [list, rough, exact].map(tab => tab.texts(css(".interview")).join(""))
  exact.click(css(".answer", showing: "$0–$9,999"))
  questions + exact.texts(css("dialog"))
}

// Anyone listed, wherever they live and whatever their age, may pay someone rent or child care.
test "wherever anyone's pay is asked for, she's told to leave out money from her list" {
  set_time_limit(2m)
  family = samples.household_from(each(2..5))
  counted = Set.of(screen_all(family, Answers {}).flat_map(it => it.counted)).keys()
  for pay in counted.filter(it => it.kind == :pay) {
    for shown in words_about(family, pay) {
      expect shown.contains("Leave out rent or child care that’s paid by someone on your list")
        == (family.people.size > 1)
    }
  }
}

// Tom hands $300 of rent to her or her partner, who pays the landlord $750. She does just what
// the page says, and $150 of the $750 should then be over Full Pantry's floor.
test "all the rent comes off, and just once, whoever in the couple it passes through" {
  set_time_limit(2m)
  (relation, is_hers) =
    each((Relation.spouse, true), (Relation.spouse, false), (Relation.partner, false))
  var family = Household()
  dan = family.add(Details { name: "Dan", relation })
  tom = family.add(Details { name: "Tom", relation: :relative })
  tenant = if is_hers { visitor_id } else { dan }
  (lease, share) = (Source { person: tenant, kind: :rent }, Source { person: tom, kind: :rent })
  pay = 286_100  // This is a dollar over the limit.
  (to_tenant, to_tom) = (words_about(family, lease, pay: pay), words_about(family, share, pay: pay))
  asks_for_all = to_tenant.all(it => it.contains("including what others at home hand"))
  expect to_tom.all(it => it.contains("own share") and not it.contains("including"))

  var visit = asking_about(family, share, :exact(30_000), pay)
  visit.said.set(lease, :exact(if asks_for_all { 75_000 } else { 45_000 }))
  visit.said.set_payee(share, tenant)
  expect visit.results()[Int(Program.pantry)].taken_off(:rent) == Range.exactly(15_000)

  // It would come off twice if she didn't say who gets his share.
  expect to_tom[1..].all(it => it.contains("name them, so that it doesn’t come off twice"))
}

test "a removal changes nobody's meals, and nobody's support without saying so" {
  set_time_limit(2m)
  var family = example.family
  gone = family.people[each(1, 4, 6)]
  for someone in example.family.people.filter(it => it.id % 3 != 1 or it.id < gone.id) {
    family.set_supporter(someone.id, gone.id)
  }

  tab = open_visit(Visit { step: :people, home: family })
  click_all(tab, ["Remove {gone.name}", "Remove"])
  saved_now = json.decode<Visit>(tab.stored(:session, "visit") else "")
  clauses = tab.texts(css(".toast")).join("").split_text(", and ").list()
  for after in saved_now.home.people {
    before = family.find(after.id) else panic("a removal adds nobody")
    name = after.name.replace("You", "you")
    told = clauses.filter(it => it.cut_text(" now ").0.contains(name))
    supporter = if after.depends_on is none { "on nobody listed" } else { "on you" }
    expect after.shares_meals == before.shares_meals
    expect told.map(it => it.contains(supporter)) == List.filled(Int(after != before), true)
  }
}

fn all_that_is_stored(tab: BrowserTab) -> Text {
  TabStorageArea.all
    .flat_map(area => tab.stored_keys(area).filter_map(name => tab.stored(area, name)))
    .join("")
}

// A slot keeps a spare copy of any text that it can't read, or that has fields it doesn't know.
type Mishap = nothing | storage_full | unreadable_text | unknown_field

test "whoever is erased is left nowhere in storage, whatever has happened to it" {
  text = json.encode(Visit { step: :people, home: example.family, said: example.replies() })
  mishap = Mishap.all[each(0..4)]
  tab = open_tab("/")
  tab.store(:session, "visits elsewhere", "another page's")
  tab.store(:session, "visit", match mishap {
    :nothing | :storage_full => text
    :unreadable_text => text.replace("parent", "aunt")
    :unknown_field => text.replace(`"step"`, `"adviser":"Jo","step"`)
  })

  tab.reload()
  if mishap == :unreadable_text {
    click_all(tab, ["See an example", "Meals", "Sam shares your meals", "People"])
  }

  tab.set_storage_full(mishap == :storage_full)
  traces = ["Rosa", "109000"]
  expect traces.all(it => all_that_is_stored(tab).contains(it))

  (button, yes, still_shown) =
    each(("Start over", "Erase", "Describe my home"), ("Remove Rosa", "Remove", "Remove Theo"))
  click_all(tab, [button, yes])
  expect not traces.any(it => all_that_is_stored(tab).contains(it))
  expect tab.is_visible(still_shown)
  expect tab.stored(:session, "visits elsewhere") == "another page's"
}

// Each of these leaves a notice, or something to undo.
type Deed = correct_age | add_spouse | change_answer | remove_person

fn Deed.carry_out(self, tab: BrowserTab) {
  match self {
    :correct_age => click_all(tab, ["People", "Edit Lily", "18 to 64", "Save"])
    :add_spouse => {
      tab.click("People")
      add(tab, "Dan", "Spouse")
    }
    :change_answer => click_all(tab, ["Income", "Your pay: $1,180", "I don’t know"])
    :remove_person => click_all(tab, ["People", "Remove Rosa", "Remove"])
  }
}

fn every_screen(tab: BrowserTab) -> List<Text> {
  [tab.screen()] + ["Describe my home", "Meals", "Support", "Income", "Results"].map(target => {
    tab.click(target)
    tab.screen()
  })
}

test "after starting over, every screen is as it is in a new tab, whatever she did last" {
  set_time_limit(2m)
  first = each(0..Deed.all.size)
  tab = open_example()
  for at in 0..Deed.all.size { Deed.all[(first + at) % Deed.all.size].carry_out(tab) }
  click_all(tab, ["Start over", "Erase"])
  expect every_screen(tab) == every_screen(open_tab("/"))
}

// Chromium can give a page the tab's storage as it was when an earlier page last had it.
fn copy_storage(tab: BrowserTab) -> Map<Text, Text?> {
  Map.of(tab.stored_keys(:session), name => (name, tab.stored(:session, name)))
}

fn load_with(tab: BrowserTab, old_copy: Map<Text, Text?>) {
  for name in tab.stored_keys(:session) + old_copy.keys() {
    tab.store(:session, name, old_copy.get(name) else none, is_heard: false)
  }

  tab.reload()
}

test "no old copy of the tab's storage brings back an erased visit" {
  set_time_limit(2m)
  tab = open_visit(Visit { step: :people, home: example.family, said: example.replies() })
  var old_copies = [copy_storage(tab)].list()
  for deed in Deed.all {
    deed.carry_out(tab)
    old_copies.push(copy_storage(tab))
  }

  click_all(tab, ["Start over", "Erase", "Describe my home"])
  add(tab, "Jo", "Parent")
  for old_copy in old_copies {
    load_with(tab, old_copy)
    expect tab.is_visible("Describe my home") and not all_that_is_stored(tab).contains("Marco")
  }
}

test "an old copy of the tab's storage doesn't pass for her latest answers" {
  warning = "This is an earlier copy of your visit"
  tab = open_example()
  old_copy = copy_storage(tab)
  tab.click("Meals")
  load_with(tab, old_copy)
  expect not tab.screen().contains(warning)

  Deed.all[each(0..4)].carry_out(tab)
  latest = copy_storage(tab)
  load_with(tab, old_copy)
  expect tab.screen().contains(warning)
  load_with(tab, latest)
  expect not tab.screen().contains(warning)
}

test "the device keeps nothing that she said, and no more than 100 ids" {
  earlier = List.filled_by(100, id => "\"{id}\":\"erased\"")
  tab = open_blank_tab()
  tab.store(:local, "visit-fates", "\{{earlier.join(",")}}")
  tab.visit("/")
  tab.click("See an example")
  fates = tab.stored(:local, "visit-fates") else ""
  expect tab.stored_keys(:local) == ["visit-fates"] and fates.ends_with(`":{"changed":1}}`)
  expect fates.split(',').list().size == 100 and fates.starts_with(`{"1":"erased",`)
}

test "the example doesn't replace a visit that has anything in it, even from the first screen" {
  visit = each(Visit { home: example.family }, Visit { said: example.replies() })
  tab = open_visit(visit)
  tab.click("See an example")
  expect tab.stored(:session, "visit") == json.encode(visit)
}

test "a finished visit that has no answer for a young child opens, and asks for it" {
  var earlier = example.replies()
  earlier.forget(example.family.people[1].id)
  tab = open_visit(Visit { step: :results, home: example.family, said: earlier })
  expect tab.texts(css("[data-program=pantry] .missing p")) == [
    "Still to find out: Lily’s pension or disability pay, your rent, Lily’s child care and 2 more.",
  ]
  click_all(tab, ["Answer now for Full Pantry", "None of these"])
  deny_costs(tab)
  tab.click("See my results")
  expect tab.texts(css("h1")) == ["You could get about $813 a month in help."]
}

test "a visit that was saved before there were payers opens with none named" {
  tab = open_saved(
    [
      `{"step":"results","home":{"people":[{"id":0,"name":"You","relation":"visitor","age":"adult",`,
      `"lives_here":true,"shares_meals":false},{"id":1,"name":"Tom","relation":"unrelated",`,
      `"age":"adult","lives_here":true,"shares_meals":false}],"next_id":2},"said":{"given":[`,
      `[{"person":0,"kind":"support"},{"exact":40000}],[{"person":0,"kind":"rent"},"unknown"]],`,
      `"payees":[[{"person":0,"kind":"rent"},1]]},"is_example":false}`,
    ].join("")
  )
  expect tab.is_visible("Your child support: $400")
  expect tab.is_visible("Your rent: Not known, paid to Tom")
}

test "a visit that was saved before there were costs or other income opens with them unasked" {
  tab = open_saved(
    [
      `{"step":"results","home":{"people":[{"id":0,"name":"You","relation":"visitor","age":"adult",`,
      `"lives_here":true,"shares_meals":false}],"next_id":1},"said":{"given":[`,
      `[{"person":0,"kind":"pay"},{"exact":220000}],[{"person":0,"kind":"pension"},"nothing"],`,
      `[{"person":0,"kind":"unemployment"},"nothing"],[{"person":0,"kind":"support"},"nothing"]]},`,
      `"is_example":false}`,
    ].join("")
  )
  expect tab.is_visible("Your pay: $2,200") and tab.is_visible("Your rent: Not asked yet")
  expect tab.is_visible("Your other income: Not asked yet")
  click_all(tab, ["Income", "None of these", "Results"])
  expect tab.is_visible("Your other income: None")
  expect tab.texts(css(".missing p")) == ["Still to find out: your rent."]
}
