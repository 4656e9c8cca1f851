// One program's income test, on as much as the visitor has said so far.
import ./answers { Answers }
import ./costs
import ./household { Household }
import ./income
import ./membership
import ./person { Person }
import ./programs { Program }
import ./range { Cents, Range, Verdict }
import ./sources { Kind, Source }
import ./tally { Amount, Tally, is_at_most }

pub data Screening {
  key program: Program,
  members: List<Person>,
  counted: List<Source>,
  allowed: List<Source>,  // The costs that it may take off.
  income: Range,
  poorest: Tally,  // The sums behind the two ends of `after_costs`.
  richest: Tally,
  after_costs: Range,
  uncertain: List<Source>,  // The incomes and costs whose answers could still narrow that.
  limit: Cents,
  verdict: Verdict,
}

pub fn screen(program: Program, home: Household, said: Answers) -> Screening {
  // The people that it shows are those whom the program counts, and its limit is for that many.
  claim result.program == program
  claim result.members == home.people.filter(someone => membership.belongs(program, home, someone))
  claim result.members.size >= 1
  claim result.limit == programs.published_limit(program, result.members.size)

  // Its incomes are those people's own, or else board from someone who isn't one of them.
  claim every source in result.counted {
    result.members.any(it => it.id == source.person) == (source.kind != :board)
  }

  // None of those people's money comes back as board, however many hands it goes through.
  claim every source in result.counted {
    source.kind != :board
      or every member in result.members { not home.lives_on(source.person, member.id) }
  }

  // Nor does it come back as child support or other income, if she has said who pays that.
  claim every source in result.counted {
    if source.kind is :support | :other and said.party(source) is some(payer) {
      every member in result.members { member.id != payer and not home.lives_on(payer, member.id) }
    }
  }

  // Each counted income is added just once.
  claim result.counted == income.counted(program, home, said)
    and sources.has_no_repeats(result.counted)
  claim result.income.low == result.counted.sum(source => said.about(source).possible().low)
  claim if result.income.high is some(high) {
    high == result.counted.sum(source => said.about(source).possible().high else 0)
  }

  claim (result.income.high is none)
    == result.counted.any(source => said.about(source).possible().high is none)

  // Each cost that it allows comes off just once, and as README.md says.
  claim result.allowed == costs.allowed(program, home, said)
    and sources.has_no_repeats(result.allowed)
  claim result.follows_from(said)

  // No cost is a reason to pass over an income that she hasn't put a size on.
  claim every source in result.counted {
    said.about(source).is_measured() or result.uncertain.has(source)
  }

  // A program is undecided exactly while the income after costs lies on both sides of its limit.
  claim (result.verdict == :undecided)
    == (result.after_costs.has(result.limit) and result.after_costs.has(result.limit + 1))
  claim (result.verdict == :unlikely) == (result.after_costs.low > result.limit)
  claim (result.verdict == :likely)
    == (result.after_costs.high is some(high) and high <= result.limit)

  members = membership.members(program, home)
  counted = income.counted(program, home, said)
  total = range.total(counted.map(source => said.about(source).possible()))
  limit = programs.income_limit(program).for_size(members.size)

  // Pay adds to the income and also limits child care, so each end needs a sum of its own.
  allowed = costs.allowed(program, home, said)
  poorest = tally.work_out(program, counted, allowed, it => said.at_poorest(it))
  richest = tally.work_out(program, counted, allowed, it => said.at_richest(it))
  low = poorest.after_costs() else panic("every income has a lower end")
  after_costs = Range { low, high: richest.after_costs() }
  uncertain = (counted + allowed).filter(it => could_narrow(program, poorest, richest, said, it))
  prove every source: Source {
    uncertain.has(source)
      == ((counted.has(source) or allowed.has(source))
        and could_narrow(program, poorest, richest, said, source))
  }

  prove every it in counted {
    if it.kind == :pay and said.at_richest(it) is none { richest.pay is none }
  }

  Screening {
    program,
    members,
    counted,
    allowed,
    income: total,
    poorest,
    richest,
    after_costs,
    uncertain,
    limit,
    verdict: after_costs.against(limit),
  }
}

// Whether knowing more about one amount could make any difference to the income after costs.
fn could_narrow(
  program: Program,
  poorest: Tally,
  richest: Tally,
  said: Answers,
  source: Source,
) -> Bool {
  given = said.about(source).possible()
  may_be_under_cap = given.low < costs.cap(program, source.kind)
  pay_may_exceed_care = richest.pay is none or (richest.pay else 0) > richest.care
  not given.is_exact() and match source.kind {
    :rent => poorest.rent > richest.rent
    :care => may_be_under_cap and pay_may_exceed_care
    :medical => may_be_under_cap
    :pay => pay_may_exceed_care
    :pension | :unemployment | :support | :other | :board => true
  }
}

pub fn screen_all(home: Household, said: Answers) -> List<Screening> {
  // Each of the six programs is there once, and is screened on this household and these answers.
  claim result.map(it => it.program) == [Program.pantry, :warmth, :clinic, :roof, :boost, :fare]
  claim every found in result { found == screen(found.program, home, said) }

  Program.all.map(program => screen(program, home, said))
}

pub fn Screening.pay(self) -> Range {
  Range { low: @poorest.pay else panic("all pay has a lower end"), high: @richest.pay }
}

// The least and the most that could come off, for all the costs of one kind.
pub fn Screening.taken_off(self, kind: Kind) -> Range {
  match kind {
    :rent => Range { low: @richest.rent, high: @poorest.rent }
    :care => Range {
      low: tally.at_most(@poorest.pay, @richest.care),
      high: tally.at_most(@richest.pay, @poorest.care),
    }
    :medical => Range { low: @richest.medical, high: @poorest.medical }
    :pay | :pension | :unemployment | :support | :other | :board => Range.exactly(0)
  }
}

pub fn Screening.may_take_off(self) -> Bool { costs.kinds.any(it => @taken_off(it).high != 0) }

pub fn Screening.worth(self) -> Cents {
  claim if @members.size >= 1 { result == programs.published_worth(@program, @members.size) }

  programs.worth(@program).for_size(@members.size)
}

pub fn total_worth(screenings: [Screening], verdict: Verdict) -> Int {
  claim if screenings.all(it => it.members.size >= 1) {
    result == screenings.sum(it => if it.verdict == verdict {
      programs.published_worth(it.program, it.members.size)
    } else {
      0
    })
  }

  screenings.filter(it => it.verdict == verdict).sum(it => it.worth())
}

// The claims here and in promises.stet are written in these terms.

// What README.md says that this program leaves of these amounts.
pub spec fn Screening.leaves(self, amount: pure fn(Source) -> Amount) -> Int? {
  tally.published_after_costs(@program, @counted, @allowed, amount)
}

pub spec fn Screening.passes(self, amount: pure fn(Source) -> Amount) -> Bool {
  is_at_most(@leaves(amount), @limit)
}

// Whether these are exact amounts, of which all the answers that this program uses are true.
pub spec fn Screening.fits(self, said: Answers, real: pure fn(Source) -> Amount) -> Bool {
  every source in @counted + @allowed {
    real(source) is some(amount) and said.about(source).is_true_of(amount)
  }
}

// Whether a result's figures and verdict are those for these answers.
pub spec fn Screening.follows_from(self, said: Answers) -> Bool {
  @counted.all(it => not it.kind.is_cost)
    and @allowed.all(it => it.kind.is_cost)
    and tally.is_as_published(@poorest, @program, @counted, @allowed, it => said.at_poorest(it))
    and tally.is_as_published(@richest, @program, @counted, @allowed, it => said.at_richest(it))
    and @leaves(it => said.at_poorest(it)) == @after_costs.low
    and @leaves(it => said.at_richest(it)) == @after_costs.high
    and @verdict == @after_costs.against(@limit)
    and every source: Source {
      @uncertain.has(source)
        == ((@counted.has(source) or @allowed.has(source))
          and could_narrow(@program, @poorest, @richest, said, source))
    }
}

// Two results for one program and one household are so, unless she has changed who gets a cost or
// who pays an income.
pub spec fn Screening.is_same_test_as(self, other: Screening) -> Bool {
  @program == other.program
    and @counted == other.counted
    and @allowed == other.allowed
    and @limit == other.limit
}
