// No claim says what a view draws. So these tests open random visits, and compare the screen with
// what the proved rules give. They spell out their own words, and don't borrow the views'.
import test_tabs { BrowserTab, css }
import ../keeping/frozen { FrozenPages }
import ../rules/membership
import ../rules/money
import ../rules/programs { Program }
import ../rules/range { Range, Verdict }
import ../rules/samples
import ../rules/screening { Screening, screen_all }
import ../rules/sources { Source }
import ../visit { Visit }
import ./helpers { open_visit }

with test_tabs, FrozenPages = helpers.NoneFrozen {}

// A random visit in which this program counts several people, and gives this verdict.
fn sample(program: Program, verdict: Verdict) -> Visit {
  for attempt in 0..1000 {
    seed = 1000 * Int(program) + attempt
    people = samples.household_from(seed)
    saved = Visit { step: :results, home: people, said: samples.answers_from(seed, people) }
    found = saved.results()[Int(program)]
    if found.verdict == verdict and found.members.size > 1 { return saved }
  }

  panic("no sample has that verdict")
}

fn Visit.results(self) -> List<Screening> { screen_all(@home, @said) }

fn names(found: Screening) -> List<Text> { found.members.map(it => it.name) }

fn check_gauge(tab: BrowserTab, inside: Str, found: Screening) {
  is_unknown = found.income == Range.at_least(0)
  for (part, figure) in [(".income", found.income), (".after", found.after_costs)] {
    shown: Text = if is_unknown { "not known yet" } else { money.show_range(figure) }
    expect tab.texts(css("{inside} {part}")) == [shown]
  }

  expect tab.texts(css("{inside} .limit")) == [money.show(found.limit)]
  expect tab.texts(css("{inside} .verdict")).join("").lower_ascii() == found.verdict.name
}

fn check_results(tab: BrowserTab, saved: Visit) {
  expect tab.count(css("article")) == 6
  for found in saved.results() {
    card = "[data-group={found.verdict.name}] article[data-program={found.program.name}]"
    check_gauge(tab, card, found)
    expect tab.texts(css("{card} h3")) == [found.program.title]
    expect tab.texts(css("{card} .counted")).sorted() == names(found).sorted()
    expect tab.texts(css("{card} .worth")).join("").ends_with(" {money.show(found.worth())}")
    expect tab.count(css("{card} .missing")) == Int(found.verdict == :undecided)

    head_count = found.members.size.with_noun("person", "people")
    expect tab.texts(css("{card} .members")).join("").replace(" and ", ", ")
      == "Counts {head_count}: {names(found).join(", ").replace("You", "you")}."
  }
}

fn check_board(tab: BrowserTab, saved: Visit) {
  settled = saved.results().count(it => it.verdict is :likely | :unlikely)
  expect tab.is_visible("{settled} of 6 programs settled")
  for found in saved.results() {
    row = ".board li[data-program={found.program.name}]"
    check_gauge(tab, row, found)
    expect tab.texts(css("{row} small")) == [names(found).join(", ")]
  }
}

fn Visit.answer_words(self, source: Source) -> Text {
  is_wanted = @results().any(it => it.verdict == :undecided and it.uncertain.has(source))
  match @said.about(source) {
    :unasked if is_wanted => "Not asked yet"
    :unasked => "Skipped"
    :something if is_wanted => "Amount not asked yet"
    :something => "Amount skipped"
    :nothing => "None"
    :unknown => "Not known"
    :rough(given) | :only_rough(given) => money.show_range(given)
    :exact(amount) => money.show(amount)
  }
}

// Every income is there once, under the person who receives it, and then every cost.
fn check_answers(tab: BrowserTab, saved: Visit) {
  var receivers = List<Text>(), expected = List<Text>()
  for someone in saved.home.people {
    received = sources.incomes(saved.home).filter(it => {
      if it.kind == :board { someone.is_visitor() } else { it.person == someone.id }
    })

    if not received.is_empty() { receivers.push(someone.name) }
    expected += received.map(source => {
      payer = saved.said.party(source) else return saved.answer_words(source)
      "{saved.answer_words(source)}, from {saved.home.name_of(payer).replace("You", "you")}"
    })
  }

  expect tab.texts(css(".incomes h4")) == receivers
  expect tab.texts(css(".incomes .answer span")) == expected
  expect tab.texts(css(".costs .answer span")) == sources.costs(saved.home).map(cost => {
    payee = saved.said.party(cost) else return saved.answer_words(cost)
    "{saved.answer_words(cost)}, paid to {saved.home.name_of(payee).replace("You", "you")}"
  })
}

test "the results, the board and the answers show what the rules give" {
  saved = sample(Program.all[each(0..6)], each(Verdict.likely, :undecided, :unlikely))
  tab = open_visit(saved)
  check_results(tab, saved)
  tab.click("Income")
  check_board(tab, saved)
  check_answers(tab, saved)
}

test "the working lists just the people and the incomes behind the figures" {
  set_time_limit(2m)
  program = Program.all[each(0..6)]
  saved = sample(program, :undecided)
  found = saved.results()[Int(program)]
  tab = open_visit(saved)
  tab.click("How we counted {program.title}")
  check_gauge(tab, "dialog", found)
  expect tab.texts(css(".reasons .member b")) == names(found)
  expect tab.count(css(".reasons .member .sr-only", text: "Counted:")) == found.members.size
  expect tab.texts(css(".reasons small"))
    == saved.home.people.map(it => Text(membership.reason(program, saved.home, it).text))

  added = found.counted.filter(it => saved.said.about(it) != :nothing)
  cells = tab.texts(css("dialog .cell"))
  expect cells.chunks(3).filter(row => row[2] == "Yes").map(row => row[1])
    == added.map(it => saved.answer_words(it))
}
