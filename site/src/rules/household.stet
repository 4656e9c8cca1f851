// Everyone whom the visitor has named. Each program draws its own family unit from these people.
import json { Json }
import unicode
import ./person { Age, Person, PersonId, Relation, visitor_id }

// Nobody is listed twice, and an id is never reused, so nobody inherits another person's income.
pub type Household { pub readonly people: List<Person>, next_id: PersonId }
  // allow(slow-guard): A household is a handful of people, who are entered by hand.
  claim every later in 0..@people.size {
    every earlier in 0..later { @people[earlier].id < @people[later].id }
  }
  claim every listed in @people { listed.id < @next_id }

pub Household is Json

// What the visitor says about someone when she adds or corrects them.
pub data Details { name: Text, relation: Relation, age: Age = :adult, lives_here: Bool = true }

pub type Refusal = no_name | name_taken | second_partner | too_young

pub fn Household.new() -> Household {
  Household { people: [Person { name: "You", relation: :visitor }], next_id: visitor_id + 1 }
}

pub fn Household.find(self, id: PersonId) -> Person? {
  @people.first_where(listed => listed.id == id)
}

pub fn Household.name_of(self, id: PersonId) -> Text { @find(id)?.name else "Someone" }

pub fn Household.others(self) -> List<Person> { @people.filter(listed => not listed.is_visitor()) }

// Returns why the person with this id can't have these details. Names have to differ, since the
// questions use them, and since a repeated name is likely to be one person entered twice.
fn Household.refusal(self, id: PersonId, details: Details) -> Refusal? {
  rest = @people.filter(other => other.id != id)
  name_key = unicode.name_key(details.name)
  if name_key.is_blank() { return :no_name }
  if rest.any(other => unicode.name_key(other.name) == name_key) { return :name_taken }
  if details.relation.must_be_adult and not details.age.is_adult { return :too_young }
  if details.relation.is_partner and rest.any(other => other.relation.is_partner) {
    return :second_partner
  }

  none
}

// Meals and support start as they are in most homes, and later steps ask the visitor about each.
pub fn Household.add(edit self, details: Details) -> ignorable PersonId {
  id = @next_id
  if @refusal(id, details) is some(reason) { fail reason }
  is_young_child = details.relation == :child and not details.age.is_adult
  @next_id += 1
  @people.push(Person {
    id,
    name: unicode.trim(details.name),
    relation: details.relation,
    age: details.age,
    lives_here: details.lives_here,
    shares_meals: details.relation != :unrelated,
    depends_on: if is_young_child { visitor_id } else { none },
  })

  id
}

pub fn Household.correct(edit self, id: PersonId, details: Details) {
  if @refusal(id, details) is some(reason) { fail reason }
  edit listed = @people[@position_of(id) else return]
  listed.age = details.age
  if id == visitor_id { return }
  listed.name = unicode.trim(details.name)
  listed.relation = details.relation
  listed.lives_here = details.lives_here
}

pub fn Household.set_shares_meals(edit self, id: PersonId, shares_meals: Bool) {
  @people[@position_of(id) else return].shares_meals = shares_meals
}

pub fn Household.set_supporter(edit self, id: PersonId, supporter: PersonId?) {
  @people[@position_of(id) else return].depends_on = supporter
}

// The visitor can't be removed. Those who depended on this person then depend on nobody.
pub fn Household.remove(edit self, id: PersonId) {
  if id == visitor_id { return }
  _ = @people.remove(@position_of(id) else return)
  for edit listed in @people {
    if listed.depends_on == id { listed.depends_on = none }
  }
}

fn Household.position_of(self, id: PersonId) -> Size? {
  @people.find_where(listed => listed.id == id)
}
