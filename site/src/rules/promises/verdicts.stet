// What a verdict can be relied on to mean.
part of promises

// A rough answer never misleads. Whatever the real amounts are, so long as they agree with what the
// visitor said, she passes a likely program's test and fails an unlikely one's.
pub proof fn true_answers_never_mislead(
  program: Program,
  home: Household,
  said: Answers,
  real: pure fn(Source) -> Amount,
) {
  spec found = screen(program, home, said)
  spec limit = programs.published_limit(
    program,
    home.people.count(someone => membership.belongs(program, home, someone)),
  )

  require found.fits(said, real)

  claim if found.verdict == :likely { found.leaves(real) is some(left) and left <= limit }
  claim if found.verdict == :unlikely { found.leaves(real) is some(left) and left > limit }

  verdict_is_safe(program, home, said, real)
}

// An undecided program really could go either way. Some exact amounts that fit her answers would
// pass its limit, and others would fail. `plenty` stands in wherever an answer has no upper end.
pub proof fn undecided_could_go_either_way(found: Screening, said: Answers, plenty: Cents) {
  require found.follows_from(said) and found.verdict == :undecided
  require plenty >= past_every_cap
  require plenty > found.limit + found.richest.rent + found.richest.care + found.richest.medical

  claim found.fits(said, it => poor(said, plenty, it))
    and found.passes(it => poor(said, plenty, it))
  claim found.fits(said, it => rich(said, plenty, it))
    and not found.passes(it => rich(said, plenty, it))

  the_poor_end_passes(found, said, plenty)
  the_rich_end_fails(found, said, plenty)
}

// Any larger cost takes off no more than this one does. The cost that takes the most to reach its
// cap is Steady Roof's rent, at $700 over a floor of $500.
const past_every_cap = (500 + 700) * 100

// These two are the exact amounts that leave her the least and the most.
fn poor(said: Answers, plenty: Cents, source: Source) -> Amount {
  some(said.at_poorest(source) else max(said.about(source).possible().low, plenty))
}

fn rich(said: Answers, plenty: Cents, source: Source) -> Amount {
  some(said.at_richest(source) else max(said.about(source).possible().low, plenty))
}

// Anyone may have a pension or a disability benefit, whatever their age. So a program that counts
// those is never likely until she has said how much each of its people gets, or that it's none.
pub proof fn no_benefit_is_overlooked(
  program: Program,
  home: Household,
  said: Answers,
  member: Person,
) {
  spec found = screen(program, home, said)

  require program != :boost and found.verdict == :likely and found.members.has(member)

  claim said.about(Source { person: member.id, kind: :pension }) is not :unasked | :something
    | :unknown

  prove found.counted.has(Source { person: member.id, kind: :pension })
  likely_means_measured(program, home, said)
}

// Nor is any program likely until she has said that of each of its adults' other income, unless
// it's that program's own people's money.
pub proof fn no_other_income_is_overlooked(
  program: Program,
  home: Household,
  said: Answers,
  member: Person,
) {
  spec found = screen(program, home, said)
  spec other = Source { person: member.id, kind: :other }

  require found.verdict == :likely and found.members.has(member) and member.age is :adult | :senior
  require income.should_treat(program, home, said, other) is not :passed_within | :passed_back

  claim said.about(other) is not :unasked | :something | :unknown

  prove found.counted.has(other)
  likely_means_measured(program, home, said)
}
