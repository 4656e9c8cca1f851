test "a person can't be entered twice, however the name is typed" {
  var home = Household()
  home.add(Details { name: "Inés", relation: :child })
  expect home.add(Details { name: " INÉS ", relation: :relative }) fails :name_taken
  expect home.add(Details { name: "you", relation: :relative }) fails :name_taken
  expect home.add(Details { name: "  ", relation: :relative }) fails :no_name
  expect home.people.size == 2
}

test "there's one partner at most, who is an adult" {
  var home = Household()
  expect home.add(Details { name: "Al", relation: :spouse, age: :teen }) fails :too_young
  al = home.add(Details { name: "Al", relation: :partner })
  expect home.add(Details { name: "Bo", relation: :spouse }) fails :second_partner
  home.correct(al, Details { name: "Al", relation: :spouse })
  expect home.people[1].relation == :spouse
}

test "only the visitor's age can be corrected, and she can't be removed" {
  var home = Household()
  home.correct(visitor_id, Details { name: "Jo", relation: :child, age: :senior })
  home.remove(visitor_id)
  expect home.people == [Person { name: "You", relation: :visitor, age: :senior }]
}

test "nobody depends on someone who was removed, and that id isn't used again" {
  var home = Household()
  al = home.add(Details { name: "Al", relation: :parent })
  home.set_supporter(visitor_id, al)
  home.remove(al)
  expect home.people[0].depends_on is none
  expect home.add(Details { name: "Bo", relation: :parent }) != al
}

test "someone who moves out leaves the table" {
  var home = Household()
  al = home.add(Details { name: "Al", relation: :child })
  expect home.people[1].is_at_table()
  home.correct(al, Details { name: "Al", relation: :child, lives_here: false })
  expect not home.people[1].is_at_table()
}
