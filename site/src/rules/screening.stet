// One program's income test, on as much as the visitor has said so far.
import ./answers { Answers }
import ./costs
import ./household { Household }
import ./income { Source }
import ./membership
import ./person { Person }
import ./programs { Program }
import ./range { Cents, Range, Verdict }
import ./tally { Tally }

pub data Screening {
  key program: Program,
  members: List<Person>,
  counted: List<Source>,
  allowed: List<Source>,  // The costs that it may take off.
  income: Range,
  poorest: Tally,  // The sums behind the two ends of `after_costs`.
  richest: Tally,
  after_costs: Range,
  limit: Cents,
  verdict: Verdict,
}

pub fn screen(program: Program, home: Household, said: Answers) -> Screening {
  // The people that it shows are those whom the program counts, and its limit is for that many.
  claim result.program == program
  claim result.members == home.people.filter(someone => membership.belongs(program, home, someone))
  claim result.members.size >= 1
  claim result.limit == programs.published_limit(program, result.members.size)

  // Its incomes are those people's own, or else board from someone who isn't one of them.
  claim every source in result.counted {
    result.members.any(it => it.id == source.person) == (source.kind != :board)
  }

  // None of those people's money comes back as board, however many hands it goes through.
  claim every source in result.counted {
    source.kind != :board
      or every member in result.members { not home.lives_on(source.person, member.id) }
  }

  // Each counted income is added just once.
  claim result.counted == income.counted(program, home) and income.has_no_repeats(result.counted)
  claim result.income.low == result.counted.sum(source => said.about(source).possible().low)
  claim if result.income.high is some(high) {
    high == result.counted.sum(source => said.about(source).possible().high else 0)
  }

  claim (result.income.high is none)
    == result.counted.any(source => said.about(source).possible().high is none)

  // A program is undecided exactly while the possible income lies on both sides of its limit.
  claim (result.verdict == :undecided)
    == (result.income.has(result.limit) and result.income.has(result.limit + 1))
  claim (result.verdict == :unlikely) == (result.income.low > result.limit)
  claim (result.verdict == :likely) == (result.income.high is some(high) and high <= result.limit)

  members = membership.members(program, home)
  counted = income.counted(program, home)
  total = range.total(counted.map(source => said.about(source).possible()))
  limit = programs.income_limit(program).for_size(members.size)

  // Pay adds to the income and also limits child care, so each end needs a sum of its own.
  allowed = costs.allowed(program, home, said)
  poorest = tally.work_out(program, counted, allowed, it => said.at_poorest(it))
  richest = tally.work_out(program, counted, allowed, it => said.at_richest(it))
  low = poorest.after_costs() else panic("every income has a lower end")
  after_costs = Range { low, high: richest.after_costs() }
  Screening {
    program,
    members,
    counted,
    allowed,
    income: total,
    poorest,
    richest,
    after_costs,
    limit,
    verdict: total.against(limit),
  }
}

spec fn fits(amount: Int, given: Range) -> Bool { given.low <= amount <= (given.high else amount) }

// A rough answer never misleads. Whatever the real incomes are, so long as they agree with what the
// visitor said, she passes a likely program's test and fails an unlikely one's.
pub proof fn verdict_is_safe(
  program: Program,
  home: Household,
  said: Answers,
  real: pure fn(Source) -> Int,
) {
  spec found = screen(program, home, said)

  require every source in found.counted { fits(real(source), said.about(source).possible()) }

  claim if found.verdict == :likely { found.counted.sum(real) <= found.limit }
  claim if found.verdict == :unlikely { found.counted.sum(real) > found.limit }
}

// The same, starting from her answers themselves, and ending at the limit that README.md gives.
pub proof fn true_answers_never_mislead(
  program: Program,
  home: Household,
  said: Answers,
  real: pure fn(Source) -> Int,
) {
  spec found = screen(program, home, said)
  spec limit = programs.published_limit(
    program,
    home.people.count(someone => membership.belongs(program, home, someone)),
  )

  require every source in found.counted { said.about(source).is_true_of(real(source)) }

  claim if found.verdict == :likely { found.counted.sum(real) <= limit }
  claim if found.verdict == :unlikely { found.counted.sum(real) > limit }

  verdict_is_safe(program, home, said, real)
}

// Anyone may have a pension or a disability benefit, whatever their age. So a program that counts
// those is never likely until she has said how much each of its people gets, or that it's none.
pub proof fn no_benefit_is_overlooked(
  program: Program,
  home: Household,
  said: Answers,
  member: Person,
) {
  spec found = screen(program, home, said)

  require program != :boost and found.verdict == :likely and found.members.has(member)

  claim said.about(Source { person: member.id, kind: :pension }) is not :unasked | :something
    | :unknown
}

// Skipping does no harm. Once a program is settled, its verdict stays the same whatever is said
// later about the incomes that were skipped, and wherever the exact figures fall in her ranges.
pub proof fn settled_stays_settled(
  program: Program,
  home: Household,
  said: Answers,
  later: Answers,
) {
  spec found = screen(program, home, said)
  spec again = screen(program, home, later)

  require every source in found.counted {
    is_inside(later.about(source).possible(), said.about(source).possible())
  }

  claim if found.verdict != :undecided { again.verdict == found.verdict }

  // The total's lower end can only rise, and its upper end can only fall.
  prove again.counted == found.counted and again.limit == found.limit
  prove found.counted.sum(it => said.about(it).possible().low)
    <= found.counted.sum(it => later.about(it).possible().low)
  if found.verdict == :likely {
    prove found.counted.sum(it => later.about(it).possible().high else 0)
      <= found.counted.sum(it => said.about(it).possible().high else 0)
  }
}

spec fn is_inside(inner: Range, outer: Range) -> Bool {
  outer.low <= inner.low
    and (outer.high is none or (inner.high is some(high) and fits(high, outer)))
}

pub fn screen_all(home: Household, said: Answers) -> List<Screening> {
  // Each of the six programs is there once, and is screened on this household and these answers.
  claim result.map(it => it.program) == [Program.pantry, :warmth, :clinic, :roof, :boost, :fare]
  claim every found in result { found == screen(found.program, home, said) }

  Program.all.map(program => screen(program, home, said))
}

pub fn Screening.worth(self) -> Cents {
  claim if @members.size >= 1 { result == programs.published_worth(@program, @members.size) }

  programs.worth(@program).for_size(@members.size)
}

pub fn total_worth(screenings: [Screening], verdict: Verdict) -> Int {
  claim if screenings.all(it => it.members.size >= 1) {
    result == screenings.sum(it => if it.verdict == verdict {
      programs.published_worth(it.program, it.members.size)
    } else {
      0
    })
  }

  screenings.filter(it => it.verdict == verdict).sum(it => it.worth())
}
