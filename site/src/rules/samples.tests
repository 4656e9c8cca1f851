// Random households and answers, for the tests of the rules and of the page.
import random
import ./answers { Answers }
import ./household { Details, Household }
import ./person { Age, Relation }
import ./range { Range }
import ./sources

pub fn household_from(seed: Int) -> Household {
  var rng = random.new(seed), home = Household()
  for number in 0..rng.below(7) {
    (relation, age) = (Relation.all[1 + rng.below(6)], Age.all[rng.below(4)])
    details = Details { name: "Person {number}", relation, age, lives_here: rng.below(4) > 0 }
    id = home.add(details) catch _ { continue }
    home.set_shares_meals(id, rng.below(2) == 0)
    if rng.below(3) == 0 { home.set_supporter(rng.below(id), id) }
    if rng.below(3) == 0 { home.set_supporter(id, rng.below(id)) }
  }

  home
}

// Every kind of answer turns up, but most are measured, so that each verdict does too.
pub fn answers_from(seed: Int, home: Household) -> Answers {
  var rng = random.new(seed), said = Answers {}
  for source in sources.incomes(home) {
    low = rng.below(120_000)
    said.set(source, match rng.below(24) {
      0 => :unasked
      1 => :something
      2 => :unknown
      3 => :rough(Range.at_least(low))
      4..=6 => :rough(Range { low, high: low + 50_000 })
      7..=8 => :only_rough(Range { low, high: low + 50_000 })
      9..=12 => :exact(low)
      else => :nothing
    })
  }

  // Costs are in steps of $50, so that many ranges end right on a floor or a cap.
  for cost in sources.costs(home) {
    (low, width) = (rng.below(14) * 5000, (1 + rng.below(10)) * 5000)
    payee = home.people[rng.below(home.people.size)].id
    if cost.kind.may_name_party and payee != cost.person and rng.below(3) == 0 {
      said.set_party(cost, payee)
    }

    said.set(cost, match rng.below(16) {
      0 => :unasked
      1 => :something
      2 => :unknown
      3 => :rough(Range.at_least(low))
      4..=7 => :rough(Range { low, high: low + width })
      8..=9 => :only_rough(Range { low, high: low + width })
      10..=11 => :exact(low)
      else => :nothing
    })
  }

  for source in sources.incomes(home).filter(it => it.kind is :support | :other) {
    payer = home.people[rng.below(home.people.size)]
    if payer.age.is_adult and payer.id != source.person and said.about(source) != :nothing {
      said.set_party(source, payer.id)
    }
  }

  said
}
