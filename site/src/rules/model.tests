// A slow, plain version of the income after costs, from the words of README.md. It takes from the
// rules only who is counted, and which incomes besides child support and other income.
import ./answers { Answers }
import ./household { Household }
import ./programs { Program }
import ./screening { Screening }
import ./sources { Kind, Source }

// One exact figure, in cents, for each income and each cost.
pub type Figures = Map<Source, Int>

// This stands for the top of a range that has none.
pub const plenty = 100_000_000

// The figures that fit her answers and leave her the most, or else the least.
pub fn extreme(home: Household, said: Answers, is_rich: Bool) -> Figures {
  Map.of(sources.incomes(home) + sources.costs(home), source => {
    given = said.about(source).possible()
    is_cost = source.kind is :rent | :care | :medical
    (source, if is_cost == is_rich { Int(given.low) } else { given.high else plenty })
  })
}

table dollars_allowed(program: Program, kind: Kind, is_senior: Bool) -> Int {
  :pantry | :rent    | _    => 400
  :pantry | :care    | _    => 300
  :pantry | :medical | true => 200
  :warmth | :medical | true => 200
  :clinic | :medical | _    => 250
  :roof   | :rent    | _    => 700
  :roof   | :care    | _    => 300
  :boost  | :care    | _    => 400
  _       | _        | _    => 0
}

// For child support or other income.
fn counts_payment(found: Screening, home: Household, said: Answers, payment: Source) -> Bool {
  // This starts as the payer, and moves on to whoever they depend on.
  var provider = said.parties.get(payment)
  for _ in home.people {
    if found.members.any(it => provider == it.id) { return false }
    provider = home.people.first_where(it => provider == it.id)?.depends_on
  }

  is_its_kind = payment.kind == :other or found.program is :pantry | :roof | :boost
  is_its_kind and found.members.any(it => it.id == payment.person)
}

pub fn after_costs(found: Screening, home: Household, said: Answers, figures: Figures) -> Int {
  var total = 0, pay = 0, rent = 0, care = 0, medical = 0
  for source, figure in figures {
    if source.kind is :support | :other {
      if counts_payment(found, home, said, source) { total += figure }
    } else if found.counted.has(source) {
      total += figure
      if source.kind == :pay { pay += figure }
    }

    owner = found.members.first_where(it => it.id == source.person) else continue
    if found.members.any(it => said.parties.get(source) == it.id) { continue }
    capped = min(figure, 100 * dollars_allowed(found.program, source.kind, owner.age == :senior))
    if source.kind == :rent { rent += figure }
    if source.kind == :care { care += capped }
    if source.kind == :medical { medical += capped }
  }

  over = max(rent - if found.program == :pantry { 60_000 } else { 50_000 }, 0)
  rent_off = min(over, 100 * dollars_allowed(found.program, :rent, false))
  max(total - rent_off - min(care, pay) - medical, 0)
}

// Whether two sets of figures that fit her answers, and differ only in this one, leave different
// sums. It starts from her richest, and raises the other shares of rent by $50 at a time, since one
// share may matter only once the rest have reached the floor.
pub fn could_matter(found: Screening, home: Household, said: Answers, source: Source) -> Bool {
  given = said.about(source).possible()
  var figures = extreme(home, said, true)
  loop {
    figures[source] = given.low
    at_bottom = after_costs(found, home, said, figures)
    figures[source] = given.high else plenty
    if after_costs(found, home, said, figures) != at_bottom { return true }
    if source.kind != :rent { return false }
    share = figures.keys().first_where(it => {
      top = min(said.about(it).possible().high else plenty, 120_000)
      it.kind == :rent and it != source and (figures.get(it) else top) < top
    }) else return false

    figures.get_or_insert(share, 0) += 5000
  }
}
