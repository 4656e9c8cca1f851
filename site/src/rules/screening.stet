// One program's income test, on as much as the visitor has said so far.
import ./answers { Answers }
import ./household { Household }
import ./income { Source }
import ./membership
import ./person { Person }
import ./programs { Program }
import ./range { Cents, Range, Verdict }

pub data Screening {
  key program: Program,
  members: List<Person>,
  counted: List<Source>,
  income: Range,
  limit: Cents,
  verdict: Verdict,
}

pub fn screen(program: Program, home: Household, said: Answers) -> Screening {
  // Each counted income is added just once.
  claim result.counted == income.counted(program, home) and income.has_no_repeats(result.counted)
  claim result.income.low == result.counted.sum(source => said.about(source).possible().low)
  claim if result.income.high is some(high) {
    high == result.counted.sum(source => said.about(source).possible().high else 0)
  }

  claim (result.income.high is none)
    == result.counted.any(source => said.about(source).possible().high is none)

  // A program is undecided exactly while the possible income lies on both sides of its limit.
  claim (result.verdict == :undecided)
    == (result.income.has(result.limit) and result.income.has(result.limit + 1))

  members = membership.members(program, home)
  counted = income.counted(program, home)
  total = range.total(counted.map(source => said.about(source).possible()))
  limit = programs.income_limit(program).for_size(members.size)
  Screening { program, members, counted, income: total, limit, verdict: total.against(limit) }
}

spec fn fits(amount: Int, given: Range) -> Bool { given.low <= amount <= (given.high else amount) }

// A rough answer never misleads. Whatever the real incomes are, so long as they agree with what the
// visitor said, she passes a likely program's test and fails an unlikely one's.
pub proof fn verdict_is_safe(
  program: Program,
  home: Household,
  said: Answers,
  real: fn(Source) -> Int,
) {
  spec found = screen(program, home, said)

  require every source in found.counted { fits(real(source), said.about(source).possible()) }

  claim if found.verdict == :likely { found.counted.sum(real) <= found.limit }
  claim if found.verdict == :unlikely { found.counted.sum(real) > found.limit }
}

pub fn screen_all(home: Household, said: Answers) -> List<Screening> {
  Program.all.map(program => screen(program, home, said))
}

pub fn Screening.worth(self) -> Cents { programs.worth(@program).for_size(@members.size) }

pub fn total_worth(screenings: [Screening], verdict: Verdict) -> Int {
  screenings.filter(it => it.verdict == verdict).sum(it => it.worth())
}
