// What's proved about the income after costs. `screen` claims that its result follows from her
// answers, so these hold for every result. Nothing here runs.
import ./answers { Answers }
import ./household { Household }
import ./programs { Program }
import ./range { Cents }
import ./screening { Screening }
import ./sources { Kind, Source }
import ./tally { Amount, Tally, each_up_to, is_at_most, only, sum_of, up_to }

// No cost comes off for more than was paid. Costs never add to the income, and never take it below
// zero. That each is within the program's own caps is what `is_as_published` says.
pub proof fn nothing_extra_comes_off(
  sum: Tally,
  program: Program,
  counted: [Source],
  allowed: [Source],
  paid: pure fn(Source) -> Amount,
) {
  spec left = tally.published_after_costs(program, counted, allowed, paid)

  require tally.is_as_published(sum, program, counted, allowed, paid)

  claim is_at_most(sum.off(:rent), sum_of(only(allowed, :rent), paid))
  claim is_at_most(sum.off(:care), sum_of(only(allowed, :care), paid))
  claim is_at_most(sum.off(:medical), sum_of(only(allowed, :medical), paid))
  claim is_at_most(sum.off(:care), sum_of(only(counted, :pay), paid))
  claim is_at_most(0, left) and is_at_most(left, sum_of(counted, paid))

  // These two kinds are capped one person at a time.
  a_cap_adds_nothing(only(allowed, :care), paid, tally.published_cap(program, :care))
  a_cap_adds_nothing(only(allowed, :medical), paid, tally.published_cap(program, :medical))
}

proof fn a_cap_adds_nothing(sources: [Source], paid: pure fn(Source) -> Amount, cap: Int) {
  claim is_at_most(each_up_to(sources, paid, cap), sum_of(sources, paid))
}

// An undecided program really could go either way. Some exact amounts that fit her answers would
// pass its limit, and others would fail. `plenty` stands in wherever an answer has no upper end.
pub proof fn undecided_could_go_either_way(found: Screening, said: Answers, plenty: Cents) {
  require found.follows_from(said) and found.verdict == :undecided
  require plenty >= past_every_cap
  require plenty > found.limit + found.richest.rent + found.richest.care + found.richest.medical

  claim found.fits(said, it => poor(said, plenty, it))
    and found.passes(it => poor(said, plenty, it))
  claim found.fits(said, it => rich(said, plenty, it))
    and not found.passes(it => rich(said, plenty, it))

  the_poor_end_passes(found, said, plenty)
  the_rich_end_fails(found, said, plenty)
}

const past_every_cap = 1200 * 100

fn poor(said: Answers, plenty: Cents, source: Source) -> Amount {
  some(said.at_poorest(source) else max(said.about(source).possible().low, plenty))
}

fn rich(said: Answers, plenty: Cents, source: Source) -> Amount {
  some(said.at_richest(source) else max(said.about(source).possible().low, plenty))
}

proof fn the_poor_end_passes(found: Screening, said: Answers, plenty: Cents) {
  require found.follows_from(said) and plenty >= past_every_cap

  claim found.leaves(it => poor(said, plenty, it)) == found.leaves(it => said.at_poorest(it))

  (program, rent) = (found.program, only(found.allowed, :rent))
  tally.sums_agree(found.counted, it => poor(said, plenty, it), it => said.at_poorest(it))
  tally.sums_agree(
    only(found.counted, :pay),
    it => poor(said, plenty, it),
    it => said.at_poorest(it),
  )
  tally.capped_sums_agree(
    only(found.allowed, :care),
    it => poor(said, plenty, it),
    it => said.at_poorest(it),
    tally.published_cap(program, :care),
  )
  tally.capped_sums_agree(
    only(found.allowed, :medical),
    it => poor(said, plenty, it),
    it => said.at_poorest(it),
    tally.published_cap(program, :medical),
  )
  plenty_stands_in(rent, it => said.at_poorest(it), it => poor(said, plenty, it), plenty)
}

proof fn the_rich_end_fails(found: Screening, said: Answers, plenty: Cents) {
  require found.follows_from(said) and found.verdict == :undecided
  require plenty > found.limit + found.richest.rent + found.richest.care + found.richest.medical

  claim not found.passes(it => rich(said, plenty, it))

  program = found.program
  tally.sums_agree(
    only(found.allowed, :rent),
    it => rich(said, plenty, it),
    it => said.at_richest(it),
  )
  tally.capped_sums_agree(
    only(found.allowed, :care),
    it => rich(said, plenty, it),
    it => said.at_richest(it),
    tally.published_cap(program, :care),
  )
  tally.capped_sums_agree(
    only(found.allowed, :medical),
    it => rich(said, plenty, it),
    it => said.at_richest(it),
    tally.published_cap(program, :medical),
  )
  plenty_stands_in(found.counted, it => said.at_richest(it), it => rich(said, plenty, it), plenty)
}

proof fn plenty_stands_in(
  sources: [Source],
  end: pure fn(Source) -> Amount,
  exact: pure fn(Source) -> Amount,
  plenty: Cents,
) {
  require every it in sources {
    if end(it) is none { is_at_most(plenty, exact(it)) } else { exact(it) == end(it) }
  }

  claim if sum_of(sources, end) is none {
    is_at_most(plenty, sum_of(sources, exact))
  } else {
    sum_of(sources, exact) == sum_of(sources, end)
  }
}

// Amounts have no say in whom a program counts, or in which incomes and costs.
pub proof fn amounts_leave_the_test_alone(
  program: Program,
  home: Household,
  said: Answers,
  later: Answers,
) {
  require identical(later.parties, said.parties)

  claim if screening.screen(program, home, said) returns found {
    if screening.screen(program, home, later) returns again { again.is_same_test_as(found) }
  }
}

// Naming a payer has no say in whom a program counts, in its limit, or in any income but that.
pub proof fn payers_leave_the_rest_alone(
  program: Program,
  home: Household,
  said: Answers,
  later: Answers,
) {
  claim if screening.screen(program, home, said) returns found {
    if screening.screen(program, home, later) returns again {
      again.members == found.members and again.limit == found.limit and every source: Source {
        if source.kind is not :support | :other or later.party(source) == said.party(source) {
          again.counted.has(source) == found.counted.has(source)
        }
      }
    }
  }
}

// A skipped income may turn out to be the program's own people's money. That leaves the same
// as if there were none of it, which the range after costs already allows for.
pub proof fn an_income_left_out_is_as_none(
  program: Program,
  counted: [Source],
  allowed: [Source],
  amount: pure fn(Source) -> Amount,
  is_kept: pure fn(Source) -> Bool,
) {
  require every source in counted { is_kept(source) or amount(source) == 0 }

  claim tally.published_after_costs(program, counted.filter(is_kept), allowed, amount)
    == tally.published_after_costs(program, counted, allowed, amount)

  zeros_add_nothing(counted, :pay, amount, is_kept, 0)
}

// With all other income as None, a program leaves what it would if there were no such kind.
pub proof fn no_other_income_changes_nothing(
  program: Program,
  counted: [Source],
  allowed: [Source],
  said: Answers,
) {
  spec rest = counted.filter(it => it.kind != :other)

  require every source in counted { source.kind != :other or said.about(source) == :nothing }

  claim tally.published_after_costs(program, rest, allowed, it => said.at_poorest(it))
    == tally.published_after_costs(program, counted, allowed, it => said.at_poorest(it))
  claim tally.published_after_costs(program, rest, allowed, it => said.at_richest(it))
    == tally.published_after_costs(program, counted, allowed, it => said.at_richest(it))

  an_income_left_out_is_as_none(
    program,
    counted,
    allowed,
    it => said.at_poorest(it),
    it => it.kind != :other,
  )
  an_income_left_out_is_as_none(
    program,
    counted,
    allowed,
    it => said.at_richest(it),
    it => it.kind != :other,
  )
}

// A skipped cost may turn out to be paid to someone whom the program counts. That leaves the same
// as if there were none of it, which the range after costs already allows for.
pub proof fn a_cost_left_out_is_as_none(
  program: Program,
  counted: [Source],
  allowed: [Source],
  amount: pure fn(Source) -> Amount,
  is_kept: pure fn(Source) -> Bool,
) {
  require every cost in allowed { is_kept(cost) or amount(cost) == 0 }

  claim tally.published_after_costs(program, counted, allowed.filter(is_kept), amount)
    == tally.published_after_costs(program, counted, allowed, amount)

  zeros_add_nothing(allowed, :rent, amount, is_kept, 0)
  zeros_add_nothing(allowed, :care, amount, is_kept, tally.published_cap(program, :care))
  zeros_add_nothing(allowed, :medical, amount, is_kept, tally.published_cap(program, :medical))
}

proof fn zeros_add_nothing(
  allowed: [Source],
  kind: Kind,
  amount: pure fn(Source) -> Amount,
  is_kept: pure fn(Source) -> Bool,
  cap: Int,
) {
  spec kept = only(allowed.filter(is_kept), kind)

  require cap >= 0 and every cost in allowed { is_kept(cost) or amount(cost) == 0 }

  claim sum_of(kept, amount) == sum_of(only(allowed, kind), amount)
  claim each_up_to(kept, amount, cap) == each_up_to(only(allowed, kind), amount, cap)
}

// Whether each of these amounts is between the two ends of her answer.
pub spec fn spans(found: Screening, said: Answers, amount: pure fn(Source) -> Amount) -> Bool {
  found.counted.all(
    it => is_at_most(said.at_poorest(it), amount(it))
      and is_at_most(amount(it), said.at_richest(it))
  )
    and found.allowed.all(
      it => is_at_most(said.at_richest(it), amount(it))
        and is_at_most(amount(it), said.at_poorest(it))
    )
}

// Passing over an amount does no harm. Those that aren't listed as uncertain can be anywhere in
// their ranges, all at once, and leave the same income after costs.
pub proof fn only_the_uncertain_matter(
  found: Screening,
  said: Answers,
  one: pure fn(Source) -> Amount,
  other: pure fn(Source) -> Amount,
) {
  require found.follows_from(said) and spans(found, said, one) and spans(found, said, other)
  require every source in found.uncertain { one(source) == other(source) }

  claim found.leaves(one) == found.leaves(other)

  (program, counted, allowed) = (found.program, found.counted, found.allowed)
  (pay, rent, care, medical) =
    (only(counted, :pay), only(allowed, :rent), only(allowed, :care), only(allowed, :medical))
  rest = counted.filter(it => it.kind != :pay)
  (care_cap, medical_cap) =
    (tally.published_cap(program, :care), tally.published_cap(program, :medical))
  parts_are_between(found, said, one)
  parts_are_between(found, said, other)
  tally.pay_is_part_of_income(counted, one)
  tally.pay_is_part_of_income(counted, other)
  prove every it in rest { one(it) == other(it) }
  tally.sums_agree(rest, one, other)
  prove every it in medical { up_to(one(it), medical_cap) == up_to(other(it), medical_cap) }
  tally.capped_sums_agree(medical, one, other, medical_cap)
  if found.poorest.rent > found.richest.rent {
    prove every it in rent { one(it) == other(it) }
    tally.sums_agree(rent, one, other)
  }

  // Otherwise child care cancels all of the pay, whatever either is.
  if not is_at_most(found.richest.pay, found.richest.care) {
    prove every it in pay { one(it) == other(it) }
    tally.sums_agree(pay, one, other)
    prove every it in care { up_to(one(it), care_cap) == up_to(other(it), care_cap) }
    tally.capped_sums_agree(care, one, other, care_cap)
  }
}

proof fn parts_are_between(found: Screening, said: Answers, amount: pure fn(Source) -> Amount) {
  spec care_cap = tally.published_cap(found.program, :care)
  spec rent = tally.published_rent(found.program, sum_of(only(found.allowed, :rent), amount))

  require found.follows_from(said) and spans(found, said, amount)

  claim found.richest.rent <= rent <= found.poorest.rent
  claim is_at_most(sum_of(only(found.counted, :pay), amount), found.richest.pay)
  claim found.richest.care <= each_up_to(only(found.allowed, :care), amount, care_cap)

  tally.sums_are_in_order(only(found.allowed, :rent), it => said.at_richest(it), amount, 0)
  tally.sums_are_in_order(only(found.allowed, :rent), amount, it => said.at_poorest(it), 0)
  tally.sums_are_in_order(only(found.counted, :pay), amount, it => said.at_richest(it), 0)
  tally.sums_are_in_order(only(found.allowed, :care), it => said.at_richest(it), amount, care_cap)
}
