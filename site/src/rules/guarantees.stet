// What's proved about the income after costs. `screen` claims that its result follows from her
// answers, so these hold for every result. Nothing here runs.
import ./answers { Answers }
import ./income { Source }
import ./screening { Screening }
import ./tally { Amount, each_up_to, is_at_most, only, sum_of, up_to }

// Whether each of these amounts is between the two ends of her answer.
pub spec fn spans(found: Screening, said: Answers, amount: pure fn(Source) -> Amount) -> Bool {
  found.counted.all(
    it => is_at_most(said.at_poorest(it), amount(it))
      and is_at_most(amount(it), said.at_richest(it))
  )
    and found.allowed.all(
      it => is_at_most(said.at_richest(it), amount(it))
        and is_at_most(amount(it), said.at_poorest(it))
    )
}

// Passing over an amount does no harm. Those that aren't listed as uncertain can be anywhere in
// their ranges, all at once, and leave the same income after costs.
pub proof fn only_the_uncertain_matter(
  found: Screening,
  said: Answers,
  one: pure fn(Source) -> Amount,
  other: pure fn(Source) -> Amount,
) {
  require found.follows_from(said) and spans(found, said, one) and spans(found, said, other)
  require every source in found.uncertain { one(source) == other(source) }

  claim found.leaves(one) == found.leaves(other)

  (program, counted, allowed) = (found.program, found.counted, found.allowed)
  (pay, rent, care, medical) =
    (only(counted, :pay), only(allowed, :rent), only(allowed, :care), only(allowed, :medical))
  rest = counted.filter(it => it.kind != :pay)
  (care_cap, medical_cap) =
    (tally.published_cap(program, :care), tally.published_cap(program, :medical))
  parts_are_between(found, said, one)
  parts_are_between(found, said, other)
  tally.pay_is_part_of_income(counted, one)
  tally.pay_is_part_of_income(counted, other)
  prove every it in rest { one(it) == other(it) }
  tally.sums_agree(rest, one, other)
  prove every it in medical { up_to(one(it), medical_cap) == up_to(other(it), medical_cap) }
  tally.capped_sums_agree(medical, one, other, medical_cap)
  if found.poorest.rent > found.richest.rent {
    prove every it in rent { one(it) == other(it) }
    tally.sums_agree(rent, one, other)
  }

  // Otherwise child care cancels all of the pay, whatever either is.
  if not is_at_most(found.richest.pay, found.richest.care) {
    prove every it in pay { one(it) == other(it) }
    tally.sums_agree(pay, one, other)
    prove every it in care { up_to(one(it), care_cap) == up_to(other(it), care_cap) }
    tally.capped_sums_agree(care, one, other, care_cap)
  }
}

proof fn parts_are_between(found: Screening, said: Answers, amount: pure fn(Source) -> Amount) {
  spec care_cap = tally.published_cap(found.program, :care)
  spec rent = tally.published_rent(found.program, sum_of(only(found.allowed, :rent), amount))

  require found.follows_from(said) and spans(found, said, amount)

  claim found.richest.rent <= rent <= found.poorest.rent
  claim is_at_most(sum_of(only(found.counted, :pay), amount), found.richest.pay)
  claim found.richest.care <= each_up_to(only(found.allowed, :care), amount, care_cap)

  tally.sums_are_in_order(only(found.allowed, :rent), it => said.at_richest(it), amount, 0)
  tally.sums_are_in_order(only(found.allowed, :rent), amount, it => said.at_poorest(it), 0)
  tally.sums_are_in_order(only(found.counted, :pay), amount, it => said.at_richest(it), 0)
  tally.sums_are_in_order(only(found.allowed, :care), it => said.at_richest(it), amount, care_cap)
}
