// Steps toward the promises. None of these means anything to a visitor by itself.
part of promises

// Steps about sums, which several promises use.

// More income never leaves less after costs, and more of a cost never leaves more.
proof fn is_in_order(
  program: Program,
  counted: [Source],
  allowed: [Source],
  poorer: pure fn(Source) -> Amount,
  richer: pure fn(Source) -> Amount,
) {
  require every it in counted { is_at_most(poorer(it), richer(it)) }
  require every it in allowed { is_at_most(richer(it), poorer(it)) }

  claim is_at_most(
    published_after_costs(program, counted, allowed, poorer),
    published_after_costs(program, counted, allowed, richer),
  )

  sums_are_in_order(counted, poorer, richer, 0)
  sums_are_in_order(only(counted, :pay), poorer, richer, 0)
  sums_are_in_order(counted.filter(it => it.kind != :pay), poorer, richer, 0)
  pay_is_part_of_income(counted, poorer)
  pay_is_part_of_income(counted, richer)
  sums_are_in_order(only(allowed, :rent), richer, poorer, 0)
  sums_are_in_order(only(allowed, :care), richer, poorer, published_cap(program, :care))
  sums_are_in_order(only(allowed, :medical), richer, poorer, published_cap(program, :medical))
}

proof fn sums_are_in_order(
  sources: [Source],
  less: pure fn(Source) -> Amount,
  more: pure fn(Source) -> Amount,
  cap: Int,
) {
  require every it in sources { is_at_most(less(it), more(it)) }

  claim is_at_most(sum_of(sources, less), sum_of(sources, more))
  claim each_up_to(sources, less, cap) <= each_up_to(sources, more, cap)
}

proof fn sums_agree(
  sources: [Source],
  one: pure fn(Source) -> Amount,
  other: pure fn(Source) -> Amount,
) {
  require every it in sources { one(it) == other(it) }

  claim sum_of(sources, one) == sum_of(sources, other)
}

proof fn capped_sums_agree(
  sources: [Source],
  one: pure fn(Source) -> Amount,
  other: pure fn(Source) -> Amount,
  cap: Int,
) {
  require every it in sources { up_to(one(it), cap) == up_to(other(it), cap) }

  claim each_up_to(sources, one, cap) == each_up_to(sources, other, cap)
}

proof fn pay_is_part_of_income(counted: [Source], amount: pure fn(Source) -> Amount) {
  spec parts =
    (sum_of(only(counted, :pay), amount), sum_of(counted.filter(it => it.kind != :pay), amount))

  claim if parts is (some(pay), some(rest)) {
    sum_of(counted, amount) == pay + rest
  } else {
    sum_of(counted, amount) is none
  }
}

// Steps for after_costs.stet.

proof fn a_cap_adds_nothing(sources: [Source], paid: pure fn(Source) -> Amount, cap: Int) {
  claim is_at_most(each_up_to(sources, paid, cap), sum_of(sources, paid))
}

// Dropping incomes or costs of zero changes no sum.
proof fn zeros_add_nothing(
  listed: [Source],
  kind: Kind,
  amount: pure fn(Source) -> Amount,
  is_kept: pure fn(Source) -> Bool,
  cap: Int,
) {
  spec kept = only(listed.filter(is_kept), kind)

  require cap >= 0 and every source in listed { is_kept(source) or amount(source) == 0 }

  claim sum_of(kept, amount) == sum_of(only(listed, kind), amount)
  claim each_up_to(kept, amount, cap) == each_up_to(only(listed, kind), amount, cap)
}

// Steps for verdicts.stet.

proof fn verdict_is_safe(
  program: Program,
  home: Household,
  said: Answers,
  real: pure fn(Source) -> Amount,
) {
  spec found = screen(program, home, said)

  require found.fits(said, real)

  claim if found.verdict == :likely { found.passes(real) }
  claim if found.verdict == :unlikely { not found.passes(real) }

  is_in_order(program, found.counted, found.allowed, it => said.at_poorest(it), real)
  is_in_order(program, found.counted, found.allowed, real, it => said.at_richest(it))
}

proof fn the_poor_end_passes(found: Screening, said: Answers, plenty: Cents) {
  require found.follows_from(said) and plenty >= past_every_cap

  claim found.leaves(it => poor(said, plenty, it)) == found.leaves(it => said.at_poorest(it))

  (program, rent) = (found.program, only(found.allowed, :rent))
  sums_agree(found.counted, it => poor(said, plenty, it), it => said.at_poorest(it))
  sums_agree(only(found.counted, :pay), it => poor(said, plenty, it), it => said.at_poorest(it))
  capped_sums_agree(
    only(found.allowed, :care),
    it => poor(said, plenty, it),
    it => said.at_poorest(it),
    published_cap(program, :care),
  )
  capped_sums_agree(
    only(found.allowed, :medical),
    it => poor(said, plenty, it),
    it => said.at_poorest(it),
    published_cap(program, :medical),
  )
  plenty_stands_in(rent, it => said.at_poorest(it), it => poor(said, plenty, it), plenty)
}

proof fn the_rich_end_fails(found: Screening, said: Answers, plenty: Cents) {
  require found.follows_from(said) and found.verdict == :undecided
  require plenty > found.limit + found.richest.rent + found.richest.care + found.richest.medical

  claim not found.passes(it => rich(said, plenty, it))

  program = found.program
  sums_agree(only(found.allowed, :rent), it => rich(said, plenty, it), it => said.at_richest(it))
  capped_sums_agree(
    only(found.allowed, :care),
    it => rich(said, plenty, it),
    it => said.at_richest(it),
    published_cap(program, :care),
  )
  capped_sums_agree(
    only(found.allowed, :medical),
    it => rich(said, plenty, it),
    it => said.at_richest(it),
    published_cap(program, :medical),
  )
  plenty_stands_in(found.counted, it => said.at_richest(it), it => rich(said, plenty, it), plenty)

  // If every income has an upper end, those are the amounts, so child care takes off the same too.
  if sum_of(found.counted, it => said.at_richest(it)) is not none {
    sums_agree(only(found.counted, :pay), it => rich(said, plenty, it), it => said.at_richest(it))
  }
}

proof fn plenty_stands_in(
  sources: [Source],
  end: pure fn(Source) -> Amount,
  exact: pure fn(Source) -> Amount,
  plenty: Cents,
) {
  require every it in sources {
    if end(it) is none { is_at_most(plenty, exact(it)) } else { exact(it) == end(it) }
  }

  claim if sum_of(sources, end) is none {
    is_at_most(plenty, sum_of(sources, exact))
  } else {
    sum_of(sources, exact) == sum_of(sources, end)
  }
}

proof fn likely_means_measured(program: Program, home: Household, said: Answers) {
  spec found = screen(program, home, said)

  require found.verdict == :likely

  claim every source in found.counted { said.about(source).is_measured() }
}

// Steps for asking.stet.

proof fn parts_are_between(found: Screening, said: Answers, amount: pure fn(Source) -> Amount) {
  spec care_cap = published_cap(found.program, :care)
  spec rent = published_rent(found.program, sum_of(only(found.allowed, :rent), amount))

  require found.follows_from(said) and spans(found, said, amount)

  claim found.richest.rent <= rent <= found.poorest.rent
  claim is_at_most(sum_of(only(found.counted, :pay), amount), found.richest.pay)
  claim found.richest.care <= each_up_to(only(found.allowed, :care), amount, care_cap)

  sums_are_in_order(only(found.allowed, :rent), it => said.at_richest(it), amount, 0)
  sums_are_in_order(only(found.allowed, :rent), amount, it => said.at_poorest(it), 0)
  sums_are_in_order(only(found.counted, :pay), amount, it => said.at_richest(it), 0)
  sums_are_in_order(only(found.allowed, :care), it => said.at_richest(it), amount, care_cap)
}

proof fn something_is_open(found: Screening, said: Answers) {
  require found.follows_from(said) and found.verdict == :undecided

  claim found.uncertain.any(it => is_open(found, said, it))

  // If nothing were uncertain, both ends would be the same.
  if found.uncertain.is_empty() {
    only_the_uncertain_matter(found, said, it => said.at_poorest(it), it => said.at_richest(it))
  }

  // If just her ranges are, exact figures could bring the upper end right down to the lower.
  if found.uncertain.all(it => said.about(it).is_measured()) {
    only_the_uncertain_matter(
      found,
      said,
      it => said.at_poorest(it),
      it => lowest_top(said, :all_given, it),
    )
  }
}
