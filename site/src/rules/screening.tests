import random
import ./household { Details }
import ./model
import ./person { visitor_id }
import ./samples

const own_pay = Source { person: visitor_id, kind: :pay }

fn no_income(home: Household) -> Answers {
  var said = Answers {}
  for source in sources.incomes(home) { said.set(source, :nothing) }
  said
}

test "every program is undecided before anything is said" {
  expect screen_all(Household(), Answers {}).all(it => it.verdict == :undecided)
}

test "a rough range settles the programs whose limits are outside it" {
  var said = no_income(Household())
  said.set(own_pay, :rough(Range.dollars(1500, 2000)))
  verdicts = screen_all(Household(), said).map(it => it.verdict)
  expect verdicts == [:undecided, :undecided, :undecided, :undecided, :unlikely, :likely]
}

test "one cent over the limit is over it" {
  var said = no_income(Household())
  said.set(Source { person: visitor_id, kind: :rent }, :nothing)
  said.set(own_pay, :exact(168_000))
  expect screen(:pantry, Household(), said).verdict == :likely
  said.set(own_pay, :exact(168_001))
  expect screen(:pantry, Household(), said).verdict == :unlikely
}

test "an unknown income isn't taken for none" {
  var said = no_income(Household())
  said.set(own_pay, :unknown)
  expect screen_all(Household(), said).all(it => it.verdict == :undecided)
}

test "a mother's pension and the board that she pays from it are never both added" {
  var home = Household()
  mother = home.add(Details { name: "Rosa", relation: :parent })
  var said = no_income(home)
  said.set(Source { person: mother, kind: :pension }, :exact(90_000))
  said.set(Source { person: mother, kind: :board }, :exact(30_000))
  totals = screen_all(home, said).map(it => it.income.low / 100)
  expect totals == [900, 900, 300, 900, 300, 0]
}

test "a spouse raises every program's limit and its worth" {
  var home = Household()
  expect screen_all(home, Answers {}).map(it => it.worth() / 100) == [180, 55, 120, 310, 150, 48]
  home.add(Details { name: "Al", relation: :spouse })
  screenings = screen_all(home, Answers {})
  expect screenings.map(it => it.limit / 100) == [2270, 2570, 2430, 2140, 1530, 3420]
  expect screenings.map(it => it.worth() / 100) == [275, 65, 180, 355, 235, 96]
}

test "a mother's pension isn't added again as board from the brother whom she supports" {
  var home = Household()
  mother = home.add(Details { name: "Rosa", relation: :parent })
  brother = home.add(Details { name: "Theo", relation: :relative })
  home.set_shares_meals(brother, false)
  home.set_supporter(brother, mother)
  var said = no_income(home)
  said.set(Source { person: mother, kind: :pension }, :exact(200_000))
  said.set(Source { person: brother, kind: :board }, :exact(40_000))
  found = screen(:pantry, home, said)
  expect found.income == Range.exactly(200_000) and found.verdict == :likely
}

test "pay that child care cancels adds nothing to the range after costs" {
  var home = Household()
  mia = home.add(Details { name: "Mia", relation: :child, age: :child })
  var said = no_income(home)
  said.set(own_pay, :rough(Range.dollars(0, 250)))
  said.set(Source { person: visitor_id, kind: :unemployment }, :exact(150_000))
  expect screen(:boost, home, said).after_costs == Range.dollars(1500, 1750)
  said.set(Source { person: mia, kind: :care }, :exact(40_000))
  expect screen(:boost, home, said).after_costs == Range.exactly(150_000)
}

test "the range after costs has just the sums that fit her answers" (seed: u32) {
  home = samples.household_from(seed)
  said = samples.answers_from(seed, home)
  (poor, rich) = (model.extreme(home, said, false), model.extreme(home, said, true))
  var rng = random.new(seed), between = model.Figures()
  for source, one_end in poor {
    other_end = rich.get(source) else panic("both have every source")
    between[source] = min(one_end, other_end) + rng.below((one_end - other_end).abs() + 1)
  }

  for found in screen_all(home, said) {
    most = model.after_costs(found, home, said, rich)
    expect found.after_costs.low == model.after_costs(found, home, said, poor)
    expect found.after_costs.high == if most > model.plenty / 2 { none } else { some(most) }
    expect found.after_costs.has(model.after_costs(found, home, said, between))
  }
}
