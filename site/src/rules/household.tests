test "a person can't be entered twice, however the name is typed" {
  var home = Household()
  home.add(Details { name: "Inés", relation: :child })
  expect home.add(Details { name: " INÉS ", relation: :relative }) fails :name_taken
  expect home.add(Details { name: "you", relation: :relative }) fails :name_taken
  expect home.add(Details { name: "  ", relation: :relative }) fails :no_name
  expect home.people.size == 2
}

test "there's one partner at most, who is an adult" {
  var home = Household()
  expect home.add(Details { name: "Al", relation: :spouse, age: :teen }) fails :too_young
  al = home.add(Details { name: "Al", relation: :partner })
  expect home.add(Details { name: "Bo", relation: :spouse }) fails :second_partner
  home.correct(al, Details { name: "Al", relation: :spouse })
  expect home.people[1].relation == :spouse
}

test "only the visitor's age can be corrected, and she can't be removed" {
  var home = Household()
  home.correct(visitor_id, Details { name: "Jo", relation: :child, age: :senior })
  home.remove(visitor_id)
  expect home.people == [Person { name: "You", relation: :visitor, age: :senior }]
}

test "nobody depends on someone who was removed, and that id isn't used again" {
  var home = Household()
  al = home.add(Details { name: "Al", relation: :parent })
  home.set_supporter(visitor_id, al)
  home.remove(al)
  expect home.people[0].depends_on is none
  expect home.add(Details { name: "Bo", relation: :parent }) != al
}

test "someone who moves out leaves the table" {
  var home = Household()
  al = home.add(Details { name: "Al", relation: :child })
  expect home.people[1].is_at_table()
  home.correct(al, Details { name: "Al", relation: :child, lives_here: false })
  expect not home.people[1].is_at_table()
}

test "the visitor stays an adult, whatever relation is given for her" {
  var home = Household()
  details = Details { name: "You", relation: each(Relation.visitor, :child), age: :teen }
  expect home.correct(visitor_id, details) fails :too_young
}

test "nobody depends on themselves, or on someone who isn't listed" {
  var home = Household()
  al = home.add(Details { name: "Al", relation: :child, age: :child })
  home.set_supporter(al, each(al, al + 1))
  expect home.people[1].depends_on == visitor_id
}

test "at first, all but a housemate share meals, and only her child under 18 depends on her" {
  relation = each(Relation.spouse, :partner, :child, :parent, :relative, :unrelated)
  for age in Age.all.filter(it => is_old_enough(relation, it)) {
    var home = Household()
    home.add(Details { name: "Al", relation, age })
    is_young_child = relation == :child and age is :child | :teen
    expect home.people[1].shares_meals == (relation != :unrelated)
    expect home.people[1].depends_on == if is_young_child { some(visitor_id) } else { none }
  }
}

test "nothing that can't be seen makes a new name, or a name at all" {
  unseen = each(" ", "\t", "\u{a0}", "\u{3000}", "\u{200b}", "\u{200e}", "\u{ad}", "\u{feff}")
  var home = Household()
  home.add(Details { name: "Jo Ann", relation: :parent })
  other = home.add(Details { name: "Joann", relation: :parent })
  for name in ["{unseen}Jo Ann", "Jo {unseen}Ann", "Jo {unseen} Ann", "Jo Ann {unseen}"] {
    expect home.add(Details { name, relation: :parent }) fails :name_taken
    expect home.correct(other, Details { name, relation: :parent }) fails :name_taken
  }

  expect home.add(Details { name: " {unseen} ", relation: :parent }) fails :no_name
}
