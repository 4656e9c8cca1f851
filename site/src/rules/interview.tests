import random
import ./example
import ./household { Details }
import ./income { Kind }
import ./person { visitor_id }
import ./samples
import ./screening { screen_all }

fn ask(home: Household, said: Answers) -> Question? {
  next_question(home, screen_all(home, said), said)
}

fn own(kind: Kind) -> Source { Source { person: visitor_id, kind } }

fn with_housemate() -> Household {
  var home = Household()
  home.add(Details { name: "Sam", relation: :unrelated })
  home
}

// The visitor has this pay and nothing else, and hasn't been asked about anyone else's money.
fn earning(home: Household, pay: Range) -> Answers {
  var said = Answers {}
  for source in income.sources(home) {
    if source.receiver() == visitor_id { said.set(source, :nothing) }
  }

  said.set(own(:pay), :rough(pay))
  said
}

test "the interview asks which incomes there are, and then roughly how much" {
  kinds = [Kind.pay, :pension, :unemployment, :support]
  var said = Answers {}
  expect ask(with_housemate(), said) == :which(kinds.map(own))
  for kind in kinds {
    said.set(own(kind), if kind == :pension { :something } else { :nothing })
  }

  expect ask(with_housemate(), said) == :rough(own(:pension))
}

test "no exact figure is asked for when every limit is outside the range" {
  expect ask(Household(), earning(Household(), Range.dollars(500, 1000))) is none
  expect ask(Household(), earning(Household(), Range.dollars(1000, 1120))) is none
}

test "an exact figure is asked for when a limit is inside the range, but only once" {
  var said = earning(Household(), Range.dollars(1000, 1500))
  expect ask(Household(), said) == :exact(own(:pay))
  said.set(own(:pay), :only_rough(Range.dollars(1000, 1500)))
  expect ask(Household(), said) is none
}

test "the widest range is narrowed first, which can spare the others" {
  var said = earning(Household(), Range.dollars(0, 250))
  said.set(own(:support), :rough(Range.dollars(500, 1000)))
  expect ask(Household(), said) == :exact(own(:support))
  said.set(own(:support), :exact(90_000))
  expect ask(Household(), said) == :exact(own(:pay))
  said.set(own(:support), :exact(60_000))
  expect ask(Household(), said) is none
}

test "a range with no upper end is the widest of all" {
  var said = earning(Household(), Range.dollars(0, 5000))
  said.set(own(:support), :rough(Range.at_least(100_000)))
  expect ask(Household(), said) == :exact(own(:support))
}

test "the visitor's own money comes first, then board and young children, and then each other person in turn" {
  var said = Answers {}, topics = List<Text>()
  while ask(example.family, said) is some(:which(offered)) {
    first = offered[0]
    topics.push(if first.kind == :board { "board" } else { example.family.name_of(first.person) })
    for source in offered { said.set(source, :nothing) }
  }

  expect topics == ["You", "board", "Lily", "Marco", "Rosa", "Theo", "Sam", "Nina"]
}

test "a housemate's income is skipped once the one program that counts it is settled" {
  home = with_housemate()
  expect ask(home, earning(home, Range.dollars(500, 1000))) is some(:which(_))
  expect ask(home, earning(home, Range.dollars(3000, 4000))) is none
}

test "an income that nobody knows is no reason to ask for other exact figures" {
  home = with_housemate()
  var said = earning(home, Range.dollars(500, 1000))
  for source in ask(home, said)?.sources() else [] { said.set(source, :unknown) }
  expect ask(home, said) is none
  expect screening.screen(:warmth, home, said).verdict == :undecided
}

test "a rough interview ends with the verdicts that every exact figure would give" (seed: u32) {
  var rng = random.new(seed), truth = Answers {}, said = Answers {}
  for source in income.sources(example.family) {
    truth.set(source, :exact(if rng.below(3) == 0 { rng.below(150_000) } else { 0 }))
  }

  while ask(example.family, said) is some(question) {
    for source in question.sources() {
      amount = truth.about(source).possible().low
      low = amount / 50_000 * 50_000
      said.set(source, match question {
        :which(_) => if amount == 0 { :nothing } else { :something }
        :rough(_) => :rough(Range { low, high: low + 50_000 })
        :exact(_) => :exact(amount)
      })
    }
  }

  verdicts = screen_all(example.family, said).map(it => it.verdict)
  expect verdicts == screen_all(example.family, truth).map(it => it.verdict)
}

expect ask(example.family, example.replies()) is none

test "any interview ends without repeating itself, and says what's missing" (seed: u32) {
  home = samples.household_from(seed)
  var rng = random.new(seed), said = Answers {}, asked = List<Question>()
  while ask(home, said) is some(question) {
    expect not asked.has(question)
    asked.push(question)
    for source in question.sources() {
      (is_unsure, low) = (rng.below(8) == 0, rng.below(150_000))
      said.set(source, match question {
        :exact(_) if is_unsure => :only_rough(said.about(source).possible())
        _ if is_unsure => :unknown
        :which(_) => if rng.below(3) == 0 { :something } else { :nothing }
        :rough(_) => :rough(Range { low, high: low + 50_000 })
        :exact(_) => :exact(low)
      })
    }
  }

  for found in screen_all(home, said) {
    expect missing(found, said).is_empty() == (found.verdict != :undecided)
    var reopened = copy said
    for source in missing(found, said) { reopened.set(source, said.about(source).reopened()) }
    expect (ask(home, reopened) is none) == (found.verdict != :undecided)
  }
}

// The undecided programs that would be settled if the figures that are still to be asked for all
// came in at the bottom of their ranges, or all at the top.
fn close_calls(home: Household, said: Answers) -> List<Screening> {
  var bottom = copy said, top = copy said
  for source, answer in said.given {
    :rough(given) = answer else continue
    bottom.set(source, :exact(given.low))
    top.set(source, :exact(given.high else 100_000_000))
  }

  screen_all(home, said).filter(found => {
    found.verdict == :undecided
      and [bottom, top].any(it => screening.screen(found.program, home, it).verdict != :undecided)
  })
}

test "exact figures are asked for just while they could settle a program" (seed: u32) {
  home = samples.household_from(seed)
  var rng = random.new(seed), said = samples.answers_from(seed, home)
  for source in income.sources(home) {
    if said.about(source).is_pending() { said.set(source, :rough(Range.dollars(0, 250))) }
  }

  while ask(home, said) is some(:exact(source)) {
    helped = close_calls(home, said).filter(it => it.counted.has(source))
    expect not helped.is_empty()
    expect Question.exact(source).asked_for(screen_all(home, said), said) == helped
    given = said.about(source).possible()
    said.set(source, if rng.below(3) == 0 { :exact(given.low) } else { :only_rough(given) })
  }

  expect ask(home, said) is none and close_calls(home, said).is_empty()
}
