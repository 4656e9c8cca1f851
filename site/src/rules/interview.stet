// Chooses the next question. It's worked out afresh from the answers each time, so a correction to
// the household or to an earlier answer brings back whatever is needed again.
import ./answers { Answers }
import ./income { Source }
import ./range { Range }
import ./screening { Screening }

pub type Question =
  | which(List<Source>)  // Which of these incomes are there at all?
  | rough(Source)
  | exact(Source)

pub fn Question.sources(self) -> List<Source> {
  match self {
    :which(offered) => offered
    :rough(source) | :exact(source) => [source]
  }
}

pub fn needs(found: Screening, source: Source) -> Bool {
  found.verdict == :undecided and found.counted.has(source)
}

// The sum of the ranges that the visitor has given. An income that she couldn't say is left out,
// or else it would make every limit seem to fall inside her other ranges.
pub fn stated_income(found: Screening, said: Answers) -> Range {
  measured = found.counted.filter(source => said.about(source).is_measured())
  range.total(measured.map(source => said.about(source).possible()))
}

pub fn needs_exactly(found: Screening, said: Answers, source: Source) -> Bool {
  needs(found, source) and stated_income(found, said).straddles(found.limit)
}

// Each income that an undecided program counts, once, in the order of the household.
fn needed_sources(screenings: [Screening]) -> List<Source> {
  claim every source in result {
    any found in screenings { needs(found, source) }
  }

  claim every found in screenings {
    every source in found.counted { found.verdict != :undecided or result.has(source) }
  }

  undecided = screenings.filter(it => it.verdict == :undecided)
  needed = Set.of(undecided.flat_map(it => it.counted)).keys()
  needed.sorted_by(source => (source.person, Int(source.kind)))
}

pub fn next_question(screenings: [Screening], said: Answers) -> Question? {
  // Nothing is asked about an income unless an undecided program counts it.
  claim if result is some(question) {
    question.sources().size > 0 and every source in question.sources() {
      any found in screenings { found.verdict == :undecided and found.counted.has(source) }
    }
  }

  // An exact figure is asked for only to narrow a rough range, when a limit falls inside the sum.
  claim if result is some(:exact(source)) {
    said.about(source) is :rough(_) and any found in screenings {
      found.counted.has(source) and falls_inside(found.limit, stated_income(found, said))
    }
  }

  // The interview doesn't end while an undecided program has a question left.
  claim if result is none {
    every found in screenings {
      every source in found.counted { found.verdict != :undecided or is_done(found, said, source) }
    }
  }

  needed = needed_sources(screenings)
  opening_question(needed, said) else exact_question(screenings, needed, said)
}

spec fn falls_inside(limit: Int, sum: Range) -> Bool {
  sum.low <= limit < (sum.high else (limit + 1))
}

spec fn is_done(found: Screening, said: Answers, source: Source) -> Bool {
  match said.about(source) {
    :unasked | :something => false
    :rough(_) => not stated_income(found, said).straddles(found.limit)
    :nothing | :unknown | :only_rough(_) | :exact(_) => true
  }
}

// The interview takes one person at a time, and asks about board after the visitor's other money.
fn topic(source: Source) -> (Int, Bool) { (source.receiver(), source.kind == :board) }

fn opening_question(needed: [Source], said: Answers) -> Question? {
  first = try needed.filter(source => said.about(source).is_pending()).min_by(topic)
  if said.about(first) == :something { return :rough(first) }
  :which(needed.filter(source => topic(source) == topic(first) and said.about(source) == :unasked))
}

// The widest range goes first, since its exact figure is the likeliest to make the rest needless.
fn exact_question(screenings: [Screening], needed: [Source], said: Answers) -> Question? {
  wanted = needed.filter(source => {
    said.about(source) is :rough(_) and screenings.any(it => needs_exactly(it, said, source))
  })

  :exact(try wanted.min_by(source => -width(said.about(source).possible())))
}

fn width(given: Range) -> Int { (given.high else Int.max_value()) - given.low }

// The programs on whose behalf a question is asked.
pub fn Question.asked_for(self, screenings: [Screening], said: Answers) -> List<Screening> {
  if self is :exact(source) {
    return screenings.filter(it => needs_exactly(it, said, source))
  }

  screenings.filter(it => @sources().any(source => needs(it, source)))
}

// The incomes that keep a program undecided, whether or not they've been asked about.
pub fn missing(found: Screening, said: Answers) -> List<Source> {
  found.counted.filter(source => {
    answer = said.about(source)
    if not answer.is_measured() { return needs(found, source) }
    not answer.possible().is_exact() and needs_exactly(found, said, source)
  })
}
