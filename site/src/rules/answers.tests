import ./example { id_of }
import ./household { Details }
import ./samples
import ./sources { Kind }

fn support_for(name: Str) -> Source { Source { person: id_of(name), kind: :support } }

fn cost_of(name: Str, kind: Kind) -> Source { Source { person: id_of(name), kind } }

const own_rent = cost_of("You", :rent)

// Sam pays her child support and gets her rent. He has child support too, and so does Theo.
fn with_payers() -> Answers {
  var said = Answers {}
  for (name, payer) in [("You", "Sam"), ("Sam", "Nina"), ("Theo", "Nina")] {
    said.set(support_for(name), :exact(100))
    said.set_party(support_for(name), id_of(payer))
  }

  said.set(own_rent, :exact(100))
  said.set_party(own_rent, id_of("Sam"))
  said
}

test "child support keeps its payer until there's none of it" {
  var said = with_payers()
  said.set(support_for("You"), :unknown)
  expect said.party(support_for("You")) == id_of("Sam")
  said.set(support_for("You"), :nothing)
  expect said.party(support_for("You")) is none
  expect Set.of(said.parties.keys()) == Set.of([support_for("Sam"), support_for("Theo"), own_rent])
}

test "forgetting someone forgets the child support that they get or pay, and no other" {
  var said = with_payers()
  said.forget(id_of("Sam"))
  expect said.given.keys() == [support_for("Theo")] and said.parties.keys() == [support_for("Theo")]
}

test "a payer who turns out to be under 18 loses just the child support that they paid" {
  var said = with_payers(), home = example.family
  said.forget_young_payers(home)
  expect said == with_payers()

  home.correct(id_of("Sam"), Details {
    name: "Sam",
    relation: :unrelated,
    age: each(:child, :teen),
  })

  said.forget_young_payers(home)
  expect said.given.keys() == [support_for("Sam"), support_for("Theo"), own_rent]
  expect said.parties.keys() == [support_for("Sam"), support_for("Theo"), own_rent]
  expect said.party(own_rent) == id_of("Sam")
}

test "forgetting someone forgets their costs and those paid to them, and no others" {
  var said = Answers {}
  for (name, payee) in [("You", "Rosa"), ("Rosa", "Sam"), ("Theo", "Sam")] {
    said.set(cost_of(name, :rent), :exact(100))
    said.set_party(cost_of(name, :rent), id_of(payee))
  }

  said.forget(id_of("Rosa"))
  expect said.given.keys() == [cost_of("Theo", :rent)]
  expect said.parties.keys() == [cost_of("Theo", :rent)]
}

test "a cost keeps who gets it until there's none of it" {
  rent = cost_of("You", :rent)
  var said = Answers {}
  said.set_party(rent, id_of("Sam"))
  said.set(rent, :unknown)
  expect said.party(rent) == id_of("Sam")
  said.set(rent, :nothing)
  expect said.party(rent) is none
}

test "any answers are the same after being saved and read back" (seed: u32) {
  said = samples.answers_from(seed, samples.household_from(seed))
  expect json.decode<Answers>(json.encode(said)) == said
}
