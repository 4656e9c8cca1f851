import ./example { id_of }

fn cost_of(name: Str, kind: Kind) -> Source { Source { person: id_of(name), kind } }

// The programs that allow this cost of someone in the example family.
fn allowed_by(name: Str, kind: Kind, paid_to: Str? = none) -> List<Program> {
  var said = Answers {}
  said.set_party(cost_of(name, kind), paid_to.map(it => id_of(it)))
  Program.all.filter(it => allowed(it, example.family, said).has(cost_of(name, kind)))
}

test "each program allows its own kinds of cost, for its own people" {
  expect allowed_by("You", :rent) == [:pantry, :roof]
  expect allowed_by("Theo", :rent) == [:roof]
  expect allowed_by("Sam", :rent) == []
  expect allowed_by("Lily", :care) == [:pantry, :roof, :boost]
  expect allowed_by("You", :medical) == [:clinic]
  expect allowed_by("Nina", :medical) == [:clinic]
  expect allowed_by("Rosa", :medical) == [:pantry, :warmth]
}

test "a program doesn't allow a cost that's paid to someone whom it counts" {
  expect allowed_by("Lily", :care, paid_to: "Rosa") == [:boost]
  expect allowed_by("Lily", :care, paid_to: "Nina") == [:pantry, :roof, :boost]
  expect allowed_by("You", :rent, paid_to: "Theo") == [:pantry]
  expect allowed_by("Rosa", :rent, paid_to: "You") == []
}
