import ./example { id_of }
import ./household { Details }

fn support_for(name: Str) -> Source { Source { person: id_of(name), kind: :support } }

const own_rent = Source { person: id_of("You"), kind: :rent }

// Sam pays her child support and gets her rent. He has child support too, and so does Theo.
fn with_payers() -> Answers {
  var said = Answers {}
  for (name, payer) in [("You", "Sam"), ("Sam", "Nina"), ("Theo", "Nina")] {
    said.set(support_for(name), :exact(100))
    said.set_payer(support_for(name), id_of(payer))
  }

  said.set(own_rent, :exact(100))
  said.set_payee(own_rent, id_of("Sam"))
  said
}

test "child support keeps its payer until there's none of it" {
  var said = with_payers()
  said.set(support_for("You"), :unknown)
  expect said.payer(support_for("You")) == id_of("Sam")
  said.set(support_for("You"), :nothing)
  expect said.payer(support_for("You")) is none and said.payers.size == 2
}

test "forgetting someone forgets the child support that they get or pay, and no other" {
  var said = with_payers()
  said.forget(id_of("Sam"))
  expect said.given.keys() == [support_for("Theo")] and said.payers.keys() == [support_for("Theo")]
}

test "a payer who turns out to be under 18 loses just the child support that they paid" {
  var said = with_payers(), home = example.family
  said.forget_young_payers(home)
  expect said == with_payers()

  home.correct(id_of("Sam"), Details {
    name: "Sam",
    relation: :unrelated,
    age: each(:child, :teen),
  })

  said.forget_young_payers(home)
  expect said.given.keys() == [support_for("Sam"), support_for("Theo"), own_rent]
  expect said.payers.keys() == [support_for("Sam"), support_for("Theo")]
  expect said.payee(own_rent) == id_of("Sam")
}
