// Chooses the next question. It's worked out afresh from the answers each time, so a correction to
// the household or to an earlier answer brings back whatever is needed again.
import ./answers { Answer, Answers }
import ./household { Household }
import ./income { Source }
import ./person { PersonId, visitor_id }
import ./programs { Program }
import ./range { Cents, Range }
import ./screening { Screening }

pub type Question =
  | which(List<Source>)  // Which of these incomes are there at all?
  | rough(Source)
  | exact(Source)

pub fn Question.sources(self) -> List<Source> {
  match self {
    :which(offered) => offered
    :rough(source) | :exact(source) => [source]
  }
}

pub fn needs(found: Screening, source: Source) -> Bool {
  found.verdict == :undecided and found.counted.has(source)
}

// The sum of the ranges that the visitor has given. An income that she couldn't say is left out,
// or else it would make every limit seem to fall inside her other ranges.
pub fn stated_income(found: Screening, said: Answers) -> Range {
  claim result.low == found.counted.sum(source => stated(said, source).low)
  claim (result.high is none) == found.counted.any(source => stated(said, source).high is none)
  claim if result.high is some(high) {
    high == found.counted.sum(source => stated(said, source).high else 0)
  }

  measured = found.counted.filter(source => said.about(source).is_measured())
  prove measured.sum(it => said.about(it).possible().high else 0)
    == measured.sum(it => stated(said, it).high else 0)
  prove measured.sum(it => stated(said, it).high else 0)
    == found.counted.sum(it => stated(said, it).high else 0)
  range.total(measured.map(source => said.about(source).possible()))
}

pub spec fn stated(said: Answers, source: Source) -> Range {
  match said.about(source) {
    :rough(given) | :only_rough(given) => given
    :exact(amount) => Range { low: amount, high: amount }
    :nothing | :unasked | :something | :unknown => Range { low: 0, high: 0 }
  }
}

pub fn needs_exactly(found: Screening, said: Answers, source: Source) -> Bool {
  needs(found, source) and stated_income(found, said).straddles(found.limit)
}

// A figure that a program needs may be no use until she has found another.
fn is_worth_asking(found: Screening, said: Answers, source: Source) -> Bool {
  needs_exactly(found, said, source) and could_settle(found, said)
}

// Whether the figures that are still to be asked for could settle a program, if all that she
// couldn't say stays as wide as it is.
fn could_settle(found: Screening, said: Answers) -> Bool {
  could_pass = found.counted.all(it => lowest_top(said.about(it)) is not none)
    and found.counted.sum(it => lowest_top(said.about(it)) else 0) <= found.limit
  could_fail = found.counted.any(it => highest_bottom(said.about(it)) is none)
    or found.counted.sum(it => highest_bottom(said.about(it)) else 0) > found.limit
  could_pass or could_fail
}

// These two say how far an exact figure could move each end of a range. None is without bound.
fn lowest_top(answer: Answer) -> Cents? {
  if answer is :rough(given) { given.low } else { answer.possible().high }
}

fn highest_bottom(answer: Answer) -> Cents? {
  if answer is :rough(given) { given.high } else { answer.possible().low }
}

// Giving up costs her nothing. Where no figures could settle a program, it would stay undecided
// wherever they fell in their ranges.
pub proof fn figures_not_asked_for_are_useless(
  program: Program,
  home: Household,
  said: Answers,
  later: Answers,
) {
  spec found = screening.screen(program, home, said)
  spec again = screening.screen(program, home, later)

  require found.verdict == :undecided and not could_settle(found, said)
  require every source in found.counted {
    if said.about(source) is :rough(_) {
      later.about(source) is :exact(figure) and said.about(source).is_true_of(figure)
    } else {
      later.about(source) == said.about(source)
    }
  }

  claim again.verdict == :undecided

  // The total's lower end can't rise past the limit, and its upper end can't fall to it.
  prove again.counted == found.counted and again.limit == found.limit
  prove every it in found.counted { highest_bottom(said.about(it)) is not none }
  prove found.counted.sum(it => later.about(it).possible().low)
    <= found.counted.sum(it => highest_bottom(said.about(it)) else 0)
  prove again.income.low <= found.limit
  if again.income.high is some(high) {
    prove every it in found.counted { lowest_top(said.about(it)) is not none }
    prove found.counted.sum(it => later.about(it).possible().high else 0)
      >= found.counted.sum(it => lowest_top(said.about(it)) else 0)
    prove high > found.limit
  }
}

// Each income that an undecided program counts, once, in the order of the household.
fn needed_sources(screenings: [Screening]) -> List<Source> {
  claim income.has_no_repeats(result)
  claim every source in result {
    any found in screenings { needs(found, source) }
  }

  claim every found in screenings {
    every source in found.counted { found.verdict != :undecided or result.has(source) }
  }

  undecided = screenings.filter(it => it.verdict == :undecided)
  needed = Set.of(undecided.flat_map(it => it.counted)).keys()
  needed.sorted_by(source => (source.person, Int(source.kind)))
}

pub fn next_question(home: Household, screenings: [Screening], said: Answers) -> Question? {
  // Nothing is asked about an income unless an undecided program counts it.
  claim if result is some(question) {
    question.sources().size > 0 and every source in question.sources() {
      any found in screenings { found.verdict == :undecided and found.counted.has(source) }
    }
  }

  // An exact figure is asked for only to narrow a rough range, when a limit falls inside the sum
  // and the figures that are left could settle it.
  claim if result is some(:exact(source)) {
    said.about(source) is :rough(_) and any found in screenings {
      found.counted.has(source)
        and falls_inside(found.limit, stated_income(found, said))
        and could_settle(found, said)
    }
  }

  // Nothing that she has answered is asked again. A list of incomes is about just board, the
  // children under 14 or one other person, since its heading is taken from the first of them.
  claim if result is some(:rough(source)) { said.about(source) == :something }
  claim if result is some(:which(offered)) {
    income.has_no_repeats(offered) and every source in offered {
      said.about(source) == :unasked
        and if offered[0].kind == :board {
          source.kind == :board
        } else if is_under_14(home, offered[0].person) {
          source.kind != :board and is_under_14(home, source.person)
        } else {
          source.kind != :board and source.person == offered[0].person
        }
    }
  }

  // One question covers every child under 14 whom an undecided program is waiting for.
  claim if result is some(:which(offered)) and offered.any(it => is_childs_benefit(home, it)) {
    every found in screenings {
      every source in found.counted {
        if found.verdict == :undecided and is_childs_benefit(home, source) {
          offered.has(source) or said.about(source) != :unasked
        }
      }
    }
  }

  // No exact figure is asked for while a rough answer that's still to come might make it needless.
  claim if result is some(:exact(_)) {
    every found in screenings {
      every source in found.counted {
        found.verdict != :undecided or said.about(source) is not :unasked | :something
      }
    }
  }

  // The interview doesn't end while an undecided program has a question left.
  claim if result is none {
    every found in screenings {
      every source in found.counted { found.verdict != :undecided or is_done(found, said, source) }
    }
  }

  needed = needed_sources(screenings)
  opening_question(home, needed, said) else exact_question(screenings, needed, said)
}

spec fn is_under_14(home: Household, id: PersonId) -> Bool {
  any someone in home.people { someone.id == id and someone.age == :child }
}

spec fn is_childs_benefit(home: Household, source: Source) -> Bool {
  source.kind == :pension and is_under_14(home, source.person)
}

spec fn falls_inside(limit: Int, sum: Range) -> Bool {
  sum.low <= limit < (sum.high else (limit + 1))
}

spec fn is_done(found: Screening, said: Answers, source: Source) -> Bool {
  match said.about(source) {
    :unasked | :something => false
    :rough(_) =>
      not (falls_inside(found.limit, stated_income(found, said)) and could_settle(found, said))
    :nothing | :unknown | :only_rough(_) | :exact(_) => true
  }
}

// What one list of incomes is about.
pub type Topic = person(PersonId) | board | young_children

pub fn topic(home: Household, source: Source) -> Topic {
  if source.kind == :board { return :board }
  if home.find(source.person)?.age == :child { :young_children } else { :person(source.person) }
}

// The interview takes one person at a time, and fits the shared lists in after the visitor's own.
fn Topic.turn(self) -> (Int, Int) {
  match self {
    :person(id) => (id, 0)
    :board => (visitor_id, 1)
    :young_children => (visitor_id, 2)
  }
}

fn opening_question(home: Household, needed: [Source], said: Answers) -> Question? {
  pending = needed.filter(source => said.about(source).is_pending())
  first = try pending.min_by(source => topic(home, source).turn())
  if said.about(first) == :something { return :rough(first) }
  :which(needed.filter(it => topic(home, it) == topic(home, first) and said.about(it) == :unasked))
}

// The widest range goes first, since its exact figure is the likeliest to make the rest needless.
fn exact_question(screenings: [Screening], needed: [Source], said: Answers) -> Question? {
  wanted = needed.filter(source => {
    said.about(source) is :rough(_) and screenings.any(it => is_worth_asking(it, said, source))
  })

  :exact(try wanted.min_by(source => -width(said.about(source).possible())))
}

fn width(given: Range) -> Int { (given.high else Int.max_value()) - given.low }

// The programs on whose behalf a question is asked.
pub fn Question.asked_for(self, screenings: [Screening], said: Answers) -> List<Screening> {
  claim result == screenings.filter(found => {
    found.verdict == :undecided
      and @sources().any(source => found.counted.has(source))
      and (self is not :exact(_)
        or (falls_inside(found.limit, stated_income(found, said)) and could_settle(found, said)))
  })

  if self is :exact(source) {
    return screenings.filter(it => is_worth_asking(it, said, source))
  }

  screenings.filter(it => @sources().any(source => needs(it, source)))
}

spec fn is_open(found: Screening, said: Answers, source: Source) -> Bool {
  match said.about(source) {
    :unasked | :something | :unknown => true
    :rough(given) | :only_rough(given) =>
      given.high != given.low and falls_inside(found.limit, stated_income(found, said))
    :nothing | :exact(_) => false
  }
}

// An undecided program is never a dead end. It always names something that's still to find out.
pub proof fn undecided_says_why(program: Program, home: Household, said: Answers) {
  spec found = screening.screen(program, home, said)

  claim missing(found, said).is_empty() == (found.verdict != :undecided)

  // If nothing were missing, her ranges would be the whole income, and the limit would be inside
  // their sum. So each of them would have to be exact, and an exact sum has no limit inside it.
  if found.verdict == :undecided and missing(found, said).is_empty() {
    prove every it in found.counted {
      not missing(found, said).has(it) and not is_open(found, said, it)
    }

    prove every it in found.counted { stated(said, it) == said.about(it).possible() }
    prove stated_income(found, said).low == found.income.low
    prove stated_income(found, said).high == found.income.high
    prove every it in found.counted { stated(said, it).high == stated(said, it).low }
    prove found.counted.sum(it => stated(said, it).high else 0)
      == found.counted.sum(it => stated(said, it).low)
  }
}

// The incomes that keep a program undecided, whether or not they've been asked about.
pub fn missing(found: Screening, said: Answers) -> List<Source> {
  claim every source: Source {
    result.has(source)
      == (found.verdict == :undecided
        and found.counted.has(source)
        and is_open(found, said, source))
  }

  found.counted.filter(source => {
    answer = said.about(source)
    if not answer.is_measured() { return needs(found, source) }
    not answer.possible().is_exact() and needs_exactly(found, said, source)
  })
}
