// Why it's safe to skip a question, to accept a range, or to stop asking.
part of promises

// Skipping does no harm. Once a program is settled, its verdict stays the same whatever is said
// later about the amounts that were skipped, and wherever the exact figures fall in her ranges.
pub proof fn settled_stays_settled(
  program: Program,
  home: Household,
  said: Answers,
  later: Answers,
) {
  spec found = screen(program, home, said)
  spec again = screen(program, home, later)

  require again.counted == found.counted and again.allowed == found.allowed
  require every source in found.counted + found.allowed {
    is_inside(later.about(source).possible(), said.about(source).possible())
  }

  claim if found.verdict != :undecided { again.verdict == found.verdict }

  // The lower end can only rise, and the upper end can only fall.
  prove again.limit == found.limit
  is_in_order(
    program,
    found.counted,
    found.allowed,
    it => said.at_poorest(it),
    it => later.at_poorest(it),
  )
  is_in_order(
    program,
    found.counted,
    found.allowed,
    it => later.at_richest(it),
    it => said.at_richest(it),
  )
}

spec fn is_inside(inner: Range, outer: Range) -> Bool {
  outer.low <= inner.low and is_at_most(inner.high, outer.high)
}

// Passing over an amount does no harm. Those that aren't listed as uncertain can be anywhere in
// their ranges, all at once, and leave the same income after costs.
pub proof fn only_the_uncertain_matter(
  found: Screening,
  said: Answers,
  one: pure fn(Source) -> Amount,
  other: pure fn(Source) -> Amount,
) {
  require found.follows_from(said) and spans(found, said, one) and spans(found, said, other)
  require every source in found.uncertain { one(source) == other(source) }

  claim found.leaves(one) == found.leaves(other)

  (program, counted, allowed) = (found.program, found.counted, found.allowed)
  (pay, rent, care, medical) =
    (only(counted, :pay), only(allowed, :rent), only(allowed, :care), only(allowed, :medical))
  rest = counted.filter(it => it.kind != :pay)
  (care_cap, medical_cap) = (published_cap(program, :care), published_cap(program, :medical))
  parts_are_between(found, said, one)
  parts_are_between(found, said, other)
  pay_is_part_of_income(counted, one)
  pay_is_part_of_income(counted, other)
  prove every it in rest { one(it) == other(it) }
  sums_agree(rest, one, other)
  prove every it in medical { up_to(one(it), medical_cap) == up_to(other(it), medical_cap) }
  capped_sums_agree(medical, one, other, medical_cap)
  if found.poorest.rent > found.richest.rent {
    prove every it in rent { one(it) == other(it) }
    sums_agree(rent, one, other)
  }

  // Otherwise child care cancels all of the pay, whatever either is.
  if not is_at_most(found.richest.pay, found.richest.care) {
    prove every it in pay { one(it) == other(it) }
    sums_agree(pay, one, other)
    prove every it in care { up_to(one(it), care_cap) == up_to(other(it), care_cap) }
    capped_sums_agree(care, one, other, care_cap)
  }
}

// Whether each of these amounts is between the two ends of her answer.
spec fn spans(found: Screening, said: Answers, amount: pure fn(Source) -> Amount) -> Bool {
  found.counted.all(
    it => is_at_most(said.at_poorest(it), amount(it))
      and is_at_most(amount(it), said.at_richest(it))
  )
    and found.allowed.all(
      it => is_at_most(said.at_richest(it), amount(it))
        and is_at_most(amount(it), said.at_poorest(it))
    )
}

// Figures can settle a program only if its limit falls inside the ranges that she has given. An
// income that she couldn't say is left out, or else every limit would seem to.
pub proof fn the_limit_falls_inside(found: Screening, said: Answers, ranges: Ranges) {
  require found.follows_from(said) and found.verdict == :undecided
  require figures_could_settle(found, said, ranges)

  claim found.after_costs.low <= found.limit and not found.passes(it => stated_top(said, it))

  (program, counted, allowed) = (found.program, found.counted, found.allowed)
  if found.passes(it => lowest_top(said, ranges, it)) {
    is_in_order(program, counted, allowed, it => said.at_richest(it), it => stated_top(said, it))
  } else {
    is_in_order(
      program,
      counted,
      allowed,
      it => highest_bottom(said, ranges, it),
      it => stated_top(said, it),
    )
  }
}

fn stated_top(said: Answers, source: Source) -> Amount {
  if said.about(source).is_measured() { said.at_richest(source) } else { 0 }
}

// Giving up costs her nothing. Where no figures could settle a program, it would stay undecided
// wherever they fell in their ranges.
pub proof fn figures_not_asked_for_are_useless(
  found: Screening,
  said: Answers,
  again: Screening,
  later: Answers,
) {
  require found.follows_from(said) and again.follows_from(later) and again.is_same_test_as(found)
  require found.verdict == :undecided and not figures_could_settle(found, said, :still_to_ask)
  require every source in found.counted + found.allowed {
    if said.about(source) is :rough(_) {
      later.about(source) is :exact(figure) and said.about(source).is_true_of(figure)
    } else {
      later.about(source) == said.about(source)
    }
  }

  claim again.verdict == :undecided

  // The lower end can't rise past the limit, and the upper end can't fall to it.
  is_in_order(
    found.program,
    found.counted,
    found.allowed,
    it => later.at_poorest(it),
    it => highest_bottom(said, :still_to_ask, it),
  )
  is_in_order(
    found.program,
    found.counted,
    found.allowed,
    it => lowest_top(said, :still_to_ask, it),
    it => later.at_richest(it),
  )
}

// An undecided program is never a dead end. It always names something that's still to find out.
pub proof fn undecided_says_why(found: Screening, said: Answers) {
  require found.follows_from(said)

  claim interview.missing(found, said).is_empty() == (found.verdict != :undecided)

  if found.verdict == :undecided { something_is_open(found, said) }
}
