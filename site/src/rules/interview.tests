import random
import ./example
import ./household { Details }
import ./model
import ./person { visitor_id }
import ./samples
import ./screening { screen_all }

fn ask(home: Household, said: Answers) -> Question? {
  next_question(home, screen_all(home, said), said)
}

fn own(kind: Kind) -> Source { Source { person: visitor_id, kind } }

fn all_sources(home: Household) -> List<Source> { sources.incomes(home) + sources.costs(home) }

fn with_housemate() -> Household {
  var home = Household()
  home.add(Details { name: "Sam", relation: :unrelated })
  home
}

// The visitor has this pay, no other income and no costs, and hasn't been asked about anyone else's
// money.
fn earning(home: Household, pay: Range) -> Answers {
  var said = Answers {}
  for source in all_sources(home) {
    if source.owner() == visitor_id { said.set(source, :nothing) }
  }

  said.set(own(:pay), :rough(pay))
  said
}

test "the interview asks which incomes there are, and then roughly how much" {
  kinds = [Kind.pay, :pension, :unemployment, :support, :other]
  var said = Answers {}
  expect ask(with_housemate(), said) == :which(kinds.map(own))
  for kind in kinds {
    said.set(own(kind), if kind == :pension { :something } else { :nothing })
  }

  expect ask(with_housemate(), said) == :rough(own(:pension))
}

test "no exact figure is asked for when every limit is outside the range" {
  expect ask(Household(), earning(Household(), Range.dollars(500, 1000))) is none
  expect ask(Household(), earning(Household(), Range.dollars(1000, 1120))) is none
}

test "an exact figure is asked for when a limit is inside the range, but only once" {
  var said = earning(Household(), Range.dollars(1000, 1500))
  expect ask(Household(), said) == :exact(own(:pay))
  said.set(own(:pay), :only_rough(Range.dollars(1000, 1500)))
  expect ask(Household(), said) is none
}

test "the widest range is narrowed first, which can spare the others" {
  var said = earning(Household(), Range.dollars(0, 250))
  said.set(own(:support), :rough(Range.dollars(500, 1000)))
  expect ask(Household(), said) == :exact(own(:support))
  said.set(own(:support), :exact(90_000))
  expect ask(Household(), said) == :exact(own(:pay))
  said.set(own(:support), :exact(60_000))
  expect ask(Household(), said) is none
}

test "a range with no upper end is the widest of all" {
  var said = earning(Household(), Range.dollars(0, 5000))
  said.set(own(:support), :rough(Range.at_least(100_000)))
  expect ask(Household(), said) == :exact(own(:support))
}

test "the visitor's own money comes first, then board and young children, and then each other person in turn" {
  var said = Answers {}, topics = List<Text>()
  while ask(example.family, said) is some(:which(offered)) {
    first = offered[0]
    topics.push(if first.kind == :board { "board" } else { example.family.name_of(first.person) })
    for source in offered { said.set(source, :nothing) }
  }

  expect topics == ["You", "board", "Lily", "Marco", "Rosa", "Theo", "Sam", "Nina"]
}

test "a housemate's income is skipped once the one program that counts it is settled" {
  home = with_housemate()
  expect ask(home, earning(home, Range.dollars(500, 1000))) is some(:which(_))
  expect ask(home, earning(home, Range.dollars(3000, 4000))) is none
}

test "an income that nobody knows is no reason to ask for other exact figures" {
  home = with_housemate()
  var said = earning(home, Range.dollars(500, 1000))
  for source in ask(home, said)?.sources() else [] { said.set(source, :unknown) }
  expect ask(home, said) is none
  expect screening.screen(:warmth, home, said).verdict == :undecided
}

test "a rough interview ends with the verdicts that every exact figure would give" (seed: u32) {
  var rng = random.new(seed), truth = Answers {}, said = Answers {}
  for source in all_sources(example.family) {
    truth.set(source, :exact(if rng.below(3) == 0 { rng.below(150_000) } else { 0 }))
    payee = rng.below(2 * example.family.people.size)
    if source.kind is :rent | :care and payee != source.person {
      truth.set_party(source, example.family.find(payee)?.id)
    }

    payer = example.family.find(rng.below(example.family.people.size + 2)) else continue
    if source.kind is :support | :other and payer.age.is_adult and payer.id != source.person {
      truth.set_party(source, payer.id)
    }
  }

  while ask(example.family, said) is some(question) {
    for source in question.sources() {
      amount = truth.about(source).possible().low
      low = amount / 50_000 * 50_000
      if question is :rough(_) { said.set_party(source, truth.party(source)) }
      said.set(source, match question {
        :which(_) => if amount == 0 { :nothing } else { :something }
        :rough(_) => :rough(Range { low, high: low + 50_000 })
        :exact(_) => :exact(amount)
      })
    }
  }

  verdicts = screen_all(example.family, said).map(it => it.verdict)
  expect verdicts == screen_all(example.family, truth).map(it => it.verdict)
}

expect ask(example.family, example.replies()) is none

test "any interview ends without repeating itself, and says what's missing" (seed: u32) {
  home = samples.household_from(seed)
  var rng = random.new(seed), said = Answers {}, asked = List<Question>()
  while ask(home, said) is some(question) {
    expect not asked.has(question)
    asked.push(question)
    for source in question.sources() {
      (is_unsure, low) = (rng.below(8) == 0, rng.below(150_000))
      said.set(source, match question {
        :exact(_) if is_unsure => :only_rough(said.about(source).possible())
        _ if is_unsure => :unknown
        :which(_) => if rng.below(3) == 0 { :something } else { :nothing }
        :rough(_) => :rough(Range { low, high: low + 50_000 })
        :exact(_) => :exact(low)
      })
    }
  }

  for found in screen_all(home, said) {
    expect missing(found, said).is_empty() == (found.verdict != :undecided)
    var reopened = copy said
    for source in missing(found, said) { reopened.set(source, said.about(source).reopened()) }
    expect (ask(home, reopened) is none) == (found.verdict != :undecided)
  }
}

// The undecided programs that would be settled if the figures that are still to be asked for all
// came in at the ends of their ranges that leave her the least, or all at the other ends.
fn close_calls(home: Household, said: Answers) -> List<Screening> {
  var bottom = copy said, top = copy said
  for source, answer in said.given {
    :rough(given) = answer else continue
    (least, most) = (given.low, given.high else 100_000_000)
    bottom.set(source, :exact(if source.kind.is_cost { most } else { least }))
    top.set(source, :exact(if source.kind.is_cost { least } else { most }))
  }

  screen_all(home, said).filter(found => {
    found.verdict == :undecided
      and [bottom, top].any(it => screening.screen(found.program, home, it).verdict != :undecided)
  })
}

test "exact figures are asked for just while they could settle a program" (seed: u32) {
  home = samples.household_from(seed)
  var rng = random.new(seed), said = samples.answers_from(seed, home)
  for source in all_sources(home) {
    if said.about(source).is_pending() { said.set(source, :rough(Range.dollars(0, 250))) }
  }

  while ask(home, said) is some(:exact(source)) {
    helped = close_calls(home, said).filter(it => model.could_matter(it, home, said, source))
    expect not helped.is_empty()
    expect Question.exact(source).asked_for(screen_all(home, said), said) == helped
    given = said.about(source).possible()
    said.set(source, if rng.below(3) == 0 { :exact(given.low) } else { :only_rough(given) })
  }

  expect ask(home, said) is none and close_calls(home, said).is_empty()
}

test "an undecided program needs just the amounts that could change its income after costs" (
  seed: u32,
) {
  home = samples.household_from(seed)
  said = samples.answers_from(seed, home)
  for found in screen_all(home, said) {
    for source in all_sources(home) {
      expect needs(found, source)
        == (found.verdict == :undecided and model.could_matter(found, home, said, source))
    }
  }
}

// Dan is her spouse, and Mia and Ben are under 14. Her pay and her pension are the only incomes.
fn family_of_four(pay: Answer, pension: Answer) -> (Household, Answers) {
  var home = Household(), said = Answers {}
  home.add(Details { name: "Dan", relation: :spouse })
  for name in ["Mia", "Ben"] { home.add(Details { name, relation: :child, age: :child }) }
  for source in sources.incomes(home) { said.set(source, :nothing) }
  said.set(own(:pay), pay)
  said.set(own(:pension), pension)
  (home, said)
}

// The questions that she's asked if she has every cost, and each is this much.
fn questions_paying(home: Household, take said: Answers, amount: range.Cents) -> List<Text> {
  var asked = List<Text>()
  while ask(home, said) is some(question) {
    names = question.sources().map(it => home.name_of(it.person)).join(", ")
    is_list = question is :which(_)
    asked.push(if is_list { "{question.sources()[0].kind.name}? {names}" } else { names })
    for source in question.sources() {
      said.set(source, if is_list { :something } else { :exact(amount) })
    }
  }

  asked
}

test "each kind of cost has one list of people, and then their amounts" {
  (home, said) = family_of_four(:exact(380_000), :nothing)
  expect questions_paying(home, said, 1000) == [
    "rent? You, Dan", "You", "Dan", "care? Mia, Ben", "Mia",
    "medical? You, Dan, Mia, Ben", "You", "Dan", "Mia", "Ben",
  ]
}

test "a second share of rent is skipped once the first has reached the cap" {
  (home, said) = family_of_four(:exact(350_000), :nothing)
  expect questions_paying(home, said, 120_000) == ["rent? You, Dan", "You", "care? Mia, Ben", "Mia"]
}

test "child care is skipped when there's no pay for it to come off" {
  (home, said) = family_of_four(:nothing, :exact(280_000))
  expect questions_paying(home, said, 1000) == ["rent? You, Dan", "You", "Dan"]
}

// Steady Roof's limit for four is $2,760.
test "pay that child care cancels is neither narrowed nor missed, though its range is the widest" {
  (home, given) = family_of_four(:rough(Range.dollars(0, 250)), :rough(Range.dollars(2700, 2800)))
  var said = copy given
  for cost in sources.costs(home) {
    said.set(cost, if cost.kind == :care { :exact(12_500) } else { :nothing })
  }

  expect ask(home, said) == :exact(own(:pension))
  expect missing(screening.screen(:roof, home, said), said) == [own(:pension)]
}

// Steady Roof's limit is $1,830, and it could take off $700. So it's unlikely on pay over $2,530.
test "beside an unknown cost, her exact pay is wanted just if it could settle the program" {
  (top, is_wanted) = each((u32(2530), false), (u32(2531), true))
  var said = earning(Household(), Range.dollars(2200, top))
  said.set(own(:rent), :unknown)
  expect (ask(Household(), said) == :exact(own(:pay))) == is_wanted
  expect missing(screening.screen(:roof, Household(), said), said).has(own(:pay)) == is_wanted
}
