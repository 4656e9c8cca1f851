// What's left of the income after costs.
part of promises

// No cost comes off for more than was paid. Costs never add to the income, and never take it below
// zero. That each is within the program's own caps is what `is_as_published` says.
pub proof fn nothing_extra_comes_off(
  sum: Tally,
  program: Program,
  counted: [Source],
  allowed: [Source],
  paid: pure fn(Source) -> Amount,
) {
  spec left = published_after_costs(program, counted, allowed, paid)

  require tally.is_as_published(sum, program, counted, allowed, paid)

  claim is_at_most(sum.off(:rent), sum_of(only(allowed, :rent), paid))
  claim is_at_most(sum.off(:care), sum_of(only(allowed, :care), paid))
  claim is_at_most(sum.off(:medical), sum_of(only(allowed, :medical), paid))
  claim is_at_most(sum.off(:care), sum_of(only(counted, :pay), paid))
  claim is_at_most(0, left) and is_at_most(left, sum_of(counted, paid))

  // These two kinds are capped one person at a time.
  a_cap_adds_nothing(only(allowed, :care), paid, published_cap(program, :care))
  a_cap_adds_nothing(only(allowed, :medical), paid, published_cap(program, :medical))
}

// A skipped income may turn out to be the program's own people's money. That leaves the same
// as if there were none of it, which the range after costs already allows for.
pub proof fn an_income_left_out_is_as_none(
  program: Program,
  counted: [Source],
  allowed: [Source],
  amount: pure fn(Source) -> Amount,
  is_kept: pure fn(Source) -> Bool,
) {
  require every source in counted { is_kept(source) or amount(source) == 0 }

  claim published_after_costs(program, counted.filter(is_kept), allowed, amount)
    == published_after_costs(program, counted, allowed, amount)

  zeros_add_nothing(counted, :pay, amount, is_kept, 0)
}

// With all other income as None, a program leaves what it would if there were no such kind.
pub proof fn no_other_income_changes_nothing(
  program: Program,
  counted: [Source],
  allowed: [Source],
  said: Answers,
) {
  spec rest = counted.filter(it => it.kind != :other)

  require every source in counted { source.kind != :other or said.about(source) == :nothing }

  claim published_after_costs(program, rest, allowed, it => said.at_poorest(it))
    == published_after_costs(program, counted, allowed, it => said.at_poorest(it))
  claim published_after_costs(program, rest, allowed, it => said.at_richest(it))
    == published_after_costs(program, counted, allowed, it => said.at_richest(it))

  an_income_left_out_is_as_none(
    program,
    counted,
    allowed,
    it => said.at_poorest(it),
    it => it.kind != :other,
  )
  an_income_left_out_is_as_none(
    program,
    counted,
    allowed,
    it => said.at_richest(it),
    it => it.kind != :other,
  )
}

// A skipped cost may turn out to be paid to someone whom the program counts. That leaves the same
// as if there were none of it, which the range after costs already allows for.
pub proof fn a_cost_left_out_is_as_none(
  program: Program,
  counted: [Source],
  allowed: [Source],
  amount: pure fn(Source) -> Amount,
  is_kept: pure fn(Source) -> Bool,
) {
  require every cost in allowed { is_kept(cost) or amount(cost) == 0 }

  claim published_after_costs(program, counted, allowed.filter(is_kept), amount)
    == published_after_costs(program, counted, allowed, amount)

  zeros_add_nothing(allowed, :rent, amount, is_kept, 0)
  zeros_add_nothing(allowed, :care, amount, is_kept, published_cap(program, :care))
  zeros_add_nothing(allowed, :medical, amount, is_kept, published_cap(program, :medical))
}
