// Chooses the next question. It's worked out afresh from the answers each time, so a correction to
// the household or to an earlier answer brings back whatever is needed again.
import ./answers { Answer, Answers }
import ./household { Household }
import ./person { PersonId, visitor_id }
import ./range { Range }
import ./screening { Screening }
import ./sources { Kind, Source }
import ./tally { Amount }

pub type Question =
  | which(List<Source>)  // Which of these incomes or costs are there at all?
  | rough(Source)
  | exact(Source)

pub fn Question.sources(self) -> List<Source> {
  match self {
    :which(offered) => offered
    :rough(source) | :exact(source) => [source]
  }
}

pub fn needs(found: Screening, source: Source) -> Bool {
  found.verdict == :undecided and found.uncertain.has(source)
}

// Which of her ranges to imagine exact figures for.
pub type Ranges = still_to_ask | all_given

table covers(ranges: Ranges, answer: Answer) -> Bool {
  _          | :rough(_)      => true
  :all_given | :only_rough(_) => true
  _          | _              => false
}

fn could_settle(found: Screening, said: Answers, ranges: Ranges) -> Bool {
  claim result == figures_could_settle(found, said, ranges)

  top = tally.work_out(
    found.program,
    found.counted,
    found.allowed,
    it => lowest_top(said, ranges, it),
  )
  bottom = tally.work_out(
    found.program,
    found.counted,
    found.allowed,
    it => highest_bottom(said, ranges, it),
  )
  top.is_within(found.limit) or not bottom.is_within(found.limit)
}

// These two give the amounts that would move each end of the income after costs the furthest.
internal fn lowest_top(said: Answers, ranges: Ranges, source: Source) -> Amount {
  if covers(ranges, said.about(source)) { said.at_poorest(source) } else { said.at_richest(source) }
}

internal fn highest_bottom(said: Answers, ranges: Ranges, source: Source) -> Amount {
  if covers(ranges, said.about(source)) { said.at_richest(source) } else { said.at_poorest(source) }
}

// Each income and then each cost that an undecided program needs, once, in the household's order.
fn needed_sources(screenings: [Screening]) -> List<Source> {
  claim sources.has_no_repeats(result)
  claim every source in result {
    any found in screenings { needs(found, source) }
  }

  claim every found in screenings {
    every source in found.uncertain { found.verdict != :undecided or result.has(source) }
  }

  undecided = screenings.filter(it => it.verdict == :undecided)
  needed = Set.of(undecided.flat_map(it => it.uncertain)).keys()
  needed.sorted_by(source => (source.kind.is_cost, source.person, Int(source.kind)))
}

pub fn next_question(home: Household, screenings: [Screening], said: Answers) -> Question? {
  // Nothing is asked unless the answer could narrow an undecided program's income after costs.
  claim if result is some(question) {
    question.sources().size > 0 and every source in question.sources() {
      any found in screenings { found.verdict == :undecided and found.uncertain.has(source) }
    }
  }

  // An exact figure is asked for only to narrow a rough range, when the figures that are left could
  // settle a program that needs it.
  claim if result is some(:exact(source)) {
    said.about(source) is :rough(_) and any found in screenings {
      needs(found, source) and figures_could_settle(found, said, :still_to_ask)
    }
  }

  // Nothing that she has answered is asked again. A list is about just one kind of cost, board, the
  // children under 14 or one other person, since its heading is taken from the first of them.
  claim if result is some(:rough(source)) { said.about(source) == :something }
  claim if result is some(:which(offered)) {
    sources.has_no_repeats(offered) and every source in offered {
      said.about(source) == :unasked
        and if offered[0].kind is :board | :rent | :care | :medical {
          source.kind == offered[0].kind
        } else if is_under_14(home, offered[0].person) {
          is_own_income(source) and is_under_14(home, source.person)
        } else {
          is_own_income(source) and source.person == offered[0].person
        }
    }
  }

  // One question covers every child under 14 whom an undecided program is waiting for.
  claim if result is some(:which(offered)) and offered.any(it => is_childs_benefit(home, it)) {
    every found in screenings {
      every source in found.uncertain {
        if found.verdict == :undecided and is_childs_benefit(home, source) {
          offered.has(source) or said.about(source) != :unasked
        }
      }
    }
  }

  // The rough questions are about incomes, then rent, then child care, and then medical bills.
  claim if result is some(question) and question is not :exact(_) {
    every found in screenings {
      every source in found.uncertain {
        if found.verdict == :undecided and said.about(source) is :unasked | :something {
          question.sources().all(it => stage(it.kind) <= stage(source.kind))
        }
      }
    }
  }

  // No exact figure is asked for while a rough answer that's still to come might make it needless.
  claim if result is some(:exact(_)) {
    every found in screenings {
      every source in found.uncertain {
        found.verdict != :undecided or said.about(source) is not :unasked | :something
      }
    }
  }

  // The interview doesn't end while an undecided program has a question left.
  claim if result is none {
    every found in screenings {
      every source in found.uncertain {
        found.verdict != :undecided or is_done(found, said, source)
      }
    }
  }

  needed = needed_sources(screenings)
  opening_question(home, needed, said) else exact_question(screenings, needed, said)
}

// What one list of incomes or costs is about.
pub type Topic = person(PersonId) | board | young_children | cost(Kind)

pub fn topic(home: Household, source: Source) -> Topic {
  if source.kind.is_cost { return :cost(source.kind) }
  if source.kind == :board { return :board }
  if home.find(source.person)?.age == :child { :young_children } else { :person(source.person) }
}

// The interview takes one person at a time, and fits the shared lists in after the visitor's own.
// Costs come after all of those.
fn Topic.turn(self) -> (Int, Int, Int) {
  match self {
    :person(id) => (0, id, 0)
    :board => (0, visitor_id, 1)
    :young_children => (0, visitor_id, 2)
    :cost(kind) => (1, Int(kind), 0)
  }
}

fn opening_question(home: Household, needed: [Source], said: Answers) -> Question? {
  pending = needed.filter(source => said.about(source).is_pending())
  first = try pending.min_by(source => topic(home, source).turn())
  if said.about(first) == :something { return :rough(first) }
  :which(needed.filter(it => topic(home, it) == topic(home, first) and said.about(it) == :unasked))
}

// The widest range goes first, since its exact figure is the likeliest to make the rest needless.
fn exact_question(screenings: [Screening], needed: [Source], said: Answers) -> Question? {
  close_calls = screenings.filter(it => is_close_call(it, said))
  wanted = needed.filter(source => {
    said.about(source) is :rough(_) and close_calls.any(it => needs(it, source))
  })

  :exact(try wanted.min_by(source => -width(said.about(source).possible())))
}

fn is_close_call(found: Screening, said: Answers) -> Bool {
  found.verdict == :undecided and could_settle(found, said, :still_to_ask)
}

fn width(given: Range) -> Int { (given.high else Int.max_value()) - given.low }

// The programs on whose behalf a question is asked.
pub fn Question.asked_for(self, screenings: [Screening], said: Answers) -> List<Screening> {
  claim result == screenings.filter(found => {
    found.verdict == :undecided
      and @sources().any(source => found.uncertain.has(source))
      and (self is not :exact(_) or figures_could_settle(found, said, :still_to_ask))
  })

  if self is :exact(source) {
    return screenings.filter(it => needs(it, source) and is_close_call(it, said))
  }

  screenings.filter(it => @sources().any(source => needs(it, source)))
}

// What keeps a program undecided, whether or not it has been asked about. A range is left out while
// no exact figures could settle the program without something that she couldn't say.
pub fn missing(found: Screening, said: Answers) -> List<Source> {
  claim every source: Source {
    result.has(source)
      == (found.verdict == :undecided
        and found.uncertain.has(source)
        and is_open(found, said, source))
  }

  if found.verdict != :undecided { return [] }
  wants_figures = could_settle(found, said, :all_given)
  found.uncertain.filter(source => wants_figures or not said.about(source).is_measured())
}

// The claims here and in promises.stet are written in these terms.

// Whether exact figures for these ranges could settle a program, if all else that she couldn't say
// stays as wide as it is.
internal spec fn figures_could_settle(found: Screening, said: Answers, ranges: Ranges) -> Bool {
  found.passes(it => lowest_top(said, ranges, it))
    or not found.passes(it => highest_bottom(said, ranges, it))
}

internal spec fn is_open(found: Screening, said: Answers, source: Source) -> Bool {
  said.about(source) is :unasked | :something | :unknown
    or figures_could_settle(found, said, :all_given)
}

spec fn is_done(found: Screening, said: Answers, source: Source) -> Bool {
  match said.about(source) {
    :unasked | :something => false
    :rough(_) => not figures_could_settle(found, said, :still_to_ask)
    :nothing | :unknown | :only_rough(_) | :exact(_) => true
  }
}

spec fn stage(kind: Kind) -> Int {
  match kind {
    :rent => 1
    :care => 2
    :medical => 3
    else => 0
  }
}

spec fn is_under_14(home: Household, id: PersonId) -> Bool {
  any someone in home.people { someone.id == id and someone.age == :child }
}

spec fn is_childs_benefit(home: Household, source: Source) -> Bool {
  source.kind == :pension and is_under_14(home, source.person)
}

spec fn is_own_income(source: Source) -> Bool {
  source.kind is :pay | :pension | :unemployment | :support | :other
}
