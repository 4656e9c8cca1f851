import ./example { id_of }
import ./household { Details }

// The programs that count this income of someone in the example family.
fn counted_by(name: Str, kind: Kind) -> List<Program> {
  someone = example.family.people.first_where(it => it.name == name) else panic("no such person")
  source = Source { person: someone.id, kind }
  Program.all.filter(program => counted(program, example.family, Answers {}).has(source))
}

test "each program counts its own kinds of income" {
  expect counted_by("You", :pay) == Program.all
  expect counted_by("You", :pension) == [:pantry, :warmth, :clinic, :roof, :fare]
  expect counted_by("You", :unemployment) == [:pantry, :warmth, :clinic, :boost, :fare]
  expect counted_by("You", :support) == [:pantry, :roof, :boost]
  expect counted_by("You", :other) == Program.all and counted_by("Marco", :other) == []
  expect counted_by("Marco", :pay) == [:warmth, :clinic]
  expect counted_by("Marco", :pension) == [:pantry, :warmth, :clinic, :roof]
  expect counted_by("Lily", :pension) == [:pantry, :warmth, :clinic, :roof]
}

test "a program counts only its own members' income" {
  expect counted_by("Sam", :pay) == [:warmth]
  expect counted_by("Nina", :pay) == [:clinic] and counted_by("Nina", :other) == [:clinic]
}

test "board counts only where the payer's own income doesn't" {
  expect counted_by("Sam", :board) == [:pantry, :clinic, :roof, :boost]
  expect counted_by("Rosa", :board) == [:clinic, :boost]
}

test "board is left out where its payer lives on a counted person, even round a ring of support" {
  var home = Household()
  rosa = home.add(Details { name: "Rosa", relation: :parent })
  sam = home.add(Details { name: "Sam", relation: :unrelated })
  kim = home.add(Details { name: "Kim", relation: :unrelated, lives_here: false })
  board = Source { person: sam, kind: :board }
  home.set_supporter(sam, kim)
  home.set_supporter(rosa, sam)
  expect Program.all.filter(it => counted(it, home, Answers {}).has(board))
    == [:pantry, :clinic, :roof, :boost]
  home.set_supporter(kim, rosa)
  expect Program.all.filter(it => counted(it, home, Answers {}).has(board)) == [:clinic, :boost]
}

// The programs that count the child support that one of the example family pays another.
fn counted_from(home: Household, payer: Str, receiver: Str) -> List<Program> {
  support = Source { person: id_of(receiver), kind: :support }
  var said = Answers {}
  said.set_party(support, id_of(payer))
  Program.all.filter(it => counted(it, home, said).has(support))
}

test "child support counts only where its payer's own income doesn't" {
  expect counted_from(example.family, "Sam", "You") == [:pantry, :roof, :boost]
  expect counted_from(example.family, "Theo", "You") == [:pantry, :boost]
  expect counted_from(example.family, "Rosa", "You") == [:boost]
  expect counted_from(example.family, "Sam", "Rosa") == [:pantry, :roof]
  expect counted_from(example.family, "You", "Rosa") == []
}

test "child support is left out where its payer lives on a counted person, wherever they live" {
  var home = example.family
  expect counted_from(home, "Nina", "You") == []
  home.set_supporter(id_of("Nina"), id_of("Sam"))
  expect counted_from(home, "Nina", "You") == [:pantry, :roof, :boost]
  home.set_supporter(id_of("Sam"), id_of("Theo"))
  expect counted_from(home, "Nina", "You") == [:pantry, :boost]
}
