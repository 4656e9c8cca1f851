import ./example
import ./household { Details }
import ./person { Age, Relation }

fn names(program: Program, home: Household) -> Text {
  members(program, home).map(it => it.name).join(" ")
}

test "each program draws a different household from the same people" {
  expect names(:pantry, example.family) == "You Lily Marco Rosa"
  expect names(:warmth, example.family) == "You Lily Marco Rosa Theo Sam"
  expect names(:clinic, example.family) == "You Lily Marco Nina"
  expect names(:roof, example.family) == "You Lily Marco Rosa Theo"
  expect names(:boost, example.family) == "You Lily Marco"
  expect names(:fare, example.family) == "You"
}

test "a spouse counts in places where an unmarried partner doesn't" {
  var home = Household()
  al = home.add(Details { name: "Al", relation: :partner })
  home.set_shares_meals(al, false)
  expect Program.all.filter(it => names(it, home) == "You Al") == [:warmth, :roof, :boost]
  home.correct(al, Details { name: "Al", relation: :spouse })
  expect Program.all.all(it => names(it, home) == "You Al")
  home.correct(al, Details { name: "Al", relation: :spouse, lives_here: false })
  expect Program.all.filter(it => names(it, home) == "You Al") == [:clinic]
}

test "only a child under 18 counts for groceries without sharing meals" {
  var home = Household()
  al = home.add(Details { name: "Al", relation: :child, age: :teen })
  bo = home.add(Details { name: "Bo", relation: :child })
  for id in [al, bo] { home.set_shares_meals(id, false) }
  expect names(:pantry, home) == "You Al"
}

test "a partner's child counts for cash, and a housemate's doesn't" {
  var home = Household()
  al = home.add(Details { name: "Al", relation: :partner })
  bo = home.add(Details { name: "Bo", relation: :unrelated })
  cy = home.add(Details { name: "Cy", relation: :unrelated, age: :child })
  home.set_supporter(cy, al)
  expect names(:boost, home) == "You Al Cy"
  home.set_supporter(cy, bo)
  expect names(:boost, home) == "You Al"
}

test "support is followed along a chain in any order, and round a loop" {
  var home = Household()
  al = home.add(Details { name: "Al", relation: :relative })
  bo = home.add(Details { name: "Bo", relation: :relative })
  cy = home.add(Details { name: "Cy", relation: :parent, lives_here: false })
  home.set_supporter(al, bo)
  home.set_supporter(bo, cy)
  home.set_supporter(cy, bo)
  expect names(:clinic, home) == "You"
  home.set_supporter(visitor_id, cy)
  reasons = home.people.map(it => reason(:clinic, home, it))
  expect reasons == [:applicant, :linked, :linked, :supporter]
}

test "a stepchild who depends on the spouse counts for health care, but a partner's child doesn't" {
  var home = Household()
  al = home.add(Details { name: "Al", relation: :spouse, lives_here: each(true, false) })
  bo = home.add(Details { name: "Bo", relation: :child, age: :child })
  home.set_supporter(bo, al)
  expect names(:clinic, home) == "You Al Bo"
  home.correct(al, Details { name: "Al", relation: :partner })
  expect names(:clinic, home) == "You"
}

test "someone else's child doesn't count for cash through a partner who lives elsewhere" {
  var home = Household()
  relation = each(Relation.spouse, :partner)
  al = home.add(Details { name: "Al", relation, lives_here: false })
  bo = home.add(Details { name: "Bo", relation: :relative, age: each(Age.child, :teen) })
  home.set_supporter(bo, al)
  expect names(:boost, home) == "You"
  home.correct(al, Details { name: "Al", relation })
  expect names(:boost, home) == "You Al Bo"
}

test "support is followed to the end of a long chain that was listed backward" {
  var home = Household()
  for number in 1..=20 {
    home.add(Details { name: "Cousin {number}", relation: :relative })
  }

  for id in 1..20 { home.set_supporter(id, id + 1) }
  expect members(:clinic, home).size == 1
  home.set_supporter(20, visitor_id)
  expect members(:clinic, home).size == 21
}

test "each reason is given in the right words" {
  var home = copy example.family
  al = home.add(Details { name: "Al", relation: :partner })
  bo = home.add(Details { name: "Bo", relation: :unrelated, age: :child })
  home.add(Details { name: "Cy", relation: :unrelated, age: :child })
  for id in [visitor_id, bo] { home.set_supporter(id, al) }
  expect words(:pantry, home, "You") == "The one applying"
  expect words(:pantry, home, "Rosa") == "Shares your meals"
  expect words(:warmth, home, "Sam") == "Lives with you"
  expect words(:clinic, home, "Nina") == "Depends on you"
  expect words(:clinic, home, "Al") == "Supports you"
  expect words(:clinic, home, "Bo") == "Linked to you by support, through someone else"
  expect words(:clinic, home, "Sam") == "Not linked to you by support"
  expect words(:roof, home, "Theo") == "Family who lives with you"
  expect words(:roof, home, "Sam") == "Not related to you"
  expect words(:boost, home, "Al") == "Your partner"
  expect words(:boost, home, "Lily") == "Your child under 18"
  expect words(:boost, home, "Bo") == "Under 18, and depends on you or your partner"
  expect words(:boost, home, "Cy") == "Doesn’t depend on you or a partner at home"
  expect words(:boost, home, "Rosa") == "An adult who isn’t your partner"
  expect words(:fare, home, "Al") == "Not your spouse"
  home.correct(al, Details { name: "Al", relation: :spouse })
  expect words(:fare, home, "Al") == "Your spouse"
}

fn words(program: Program, home: Household, name: Str) -> Text {
  someone = home.people.first_where(it => it.name == name) else panic("no such person")
  reason(program, home, someone).text
}
