// Everyone whom the visitor has named. Each program draws its own family unit from these people.
import json { Json }
import unicode
import ./person { Age, Person, PersonId, Relation, visitor_id }

// Nobody is listed twice, and an id is never reused, so nobody inherits another person's income.
pub type Household { pub readonly people: List<Person>, next_id: PersonId }
  // allow(slow-guard): A household is a handful of people, who are entered by hand.
  claim every later in 0..@people.size {
    every earlier in 0..later { @people[earlier].id < @people[later].id }
  }
  claim every listed in @people { listed.id < @next_id }
  // The visitor comes first and lives at home, and nobody else is the visitor.
  claim @people.size > 0 and @people[0].id == visitor_id and @people[0].lives_here
  claim every listed in @people { (listed.relation == :visitor) == (listed.id == visitor_id) }
  // She, her partner and her parents are adults, and she has one spouse or partner at most.
  claim every listed in @people { is_old_enough(listed.relation, listed.age) }
  // allow(slow-guard): As above.
  claim every one in @people {
    every other in @people {
      if one.relation is :spouse | :partner and other.relation is :spouse | :partner {
        one.id == other.id
      }
    }
  }
  // A person can depend only on someone else who is listed.
  // allow(slow-guard): As above.
  claim every listed in @people {
    if listed.depends_on is some(supporter) {
      supporter != listed.id and @people.any(it => it.id == supporter)
    }
  }

pub Household is Json

// What the visitor says about someone when she adds or corrects them.
pub data Details { name: Text, relation: Relation, age: Age = :adult, lives_here: Bool = true }

pub type Refusal = no_name | name_taken | second_partner | too_young

// The claims use this in place of the tables' columns, so that a slip in a table can't get by.
fn is_old_enough(relation: Relation, age: Age) -> Bool {
  age is :adult | :senior or relation is :child | :relative | :unrelated
}

pub fn Household.new() -> Household {
  Household { people: [Person { name: "You", relation: :visitor }], next_id: visitor_id + 1 }
}

pub fn Household.find(self, id: PersonId) -> Person? {
  claim every listed in @people { (result == listed) == (listed.id == id) }

  @people.first_where(listed => listed.id == id)
}

pub fn Household.name_of(self, id: PersonId) -> Text { @find(id)?.name else "Someone" }

pub fn Household.others(self) -> List<Person> {
  claim result == @people.filter(listed => listed.relation != :visitor)

  @people.filter(listed => not listed.is_visitor())
}

pub fn Household.partner_at_home(self) -> Person? {
  claim if result is some(partner) { @people.has(partner) }
  claim every listed in @people {
    (result == listed) == (listed.lives_here and listed.relation is :spouse | :partner)
  }

  @people.first_where(listed => listed.lives_here and listed.relation.is_partner)
}

// Whether this person is the provider, or depends on them, directly or through others. That is, no
// group that has this person, and the supporter of everyone in it, can leave the provider out.
pub spec fn Household.lives_on(self, id: PersonId, provider: PersonId) -> Bool {
  every group: Set<PersonId> {
    if group.has(id) and has_supporters(@people, group) { group.has(provider) }
  }
}

spec fn has_supporters(people: [Person], group: Set<PersonId>) -> Bool {
  every someone in people {
    if someone.depends_on is some(supporter) and group.has(someone.id) { group.has(supporter) }
  }
}

// This person, whoever they depend on, whoever that person depends on, and so on.
pub fn Household.providers(self, id: PersonId) -> Set<PersonId> {
  claim every provider: PersonId { result.has(provider) == @lives_on(id, provider) }

  var found = Set<PersonId>(), next: PersonId? = id
  while next is some(provider) and not found.has(provider) {
    // Everyone found so far is a provider, and so is the next.
    invariant every other in found { @lives_on(id, other) }
    invariant if next is some(other) { @lives_on(id, other) }
    invariant found.has(id) or next == id
    invariant every someone in @people {
      if someone.depends_on is some(supporter) and found.has(someone.id) {
        found.has(supporter) or next == supporter
      }
    }

    found.add(provider)
    next = @find(provider)?.depends_on
  }

  found
}

// Two names are the same if they have the same key. A page draws a run of spaces as one, and some
// characters not at all.
pub fn key_of(name: Str) -> Text {
  visible = unicode.split_where(name, unicode.is_default_ignorable).join("")
  unicode.name_key(unicode.words(visible).join(" "))
}

// Whether the person with this id may have these details, among these people.
pub spec fn is_allowed(people: [Person], id: PersonId, details: Details) -> Bool {
  relation = if id == visitor_id { Relation.visitor } else { details.relation }
  name_key = key_of(details.name)
  not name_key.is_blank() and is_old_enough(relation, details.age) and every other in people {
    other.id == id
      or (key_of(other.name) != name_key
        and not (details.relation is :spouse | :partner and other.relation is :spouse | :partner))
  }
}

// Returns why the person with this id can't have these details. Names have to differ, since the
// questions use them, and since a repeated name is likely to be one person entered twice.
fn Household.refusal(self, id: PersonId, details: Details) -> Refusal? {
  rest = @people.filter(other => other.id != id)
  name_key = key_of(details.name)
  if name_key.is_blank() { return :no_name }
  if rest.any(other => key_of(other.name) == name_key) { return :name_taken }
  must_be_adult = id == visitor_id or details.relation.must_be_adult
  if must_be_adult and not details.age.is_adult { return :too_young }
  if details.relation.is_partner and rest.any(other => other.relation.is_partner) {
    return :second_partner
  }

  none
}

pub spec fn has_details(someone: Person, details: Details) -> Bool {
  someone.name == unicode.trim(details.name)
    and someone.relation == details.relation
    and someone.age == details.age
    and someone.lives_here == details.lives_here
}

// The next two are README.md's first guesses. The code is checked against them, so they share none
// of it.
pub spec fn usually_shares_meals(someone: Person) -> Bool {
  someone.relation is :spouse | :partner | :child | :parent | :relative
}

pub spec fn usual_supporter(someone: Person) -> PersonId? {
  if someone.relation == :child and someone.age is :child | :teen { visitor_id } else { none }
}

fn guess_meals(relation: Relation) -> Bool { relation != :unrelated }

fn guess_supporter(relation: Relation, age: Age) -> PersonId? {
  if relation == :child and not age.is_adult { visitor_id } else { none }
}

// Meals and support start as they are in most homes, and later steps ask the visitor about each.
pub fn Household.add(edit self, details: Details) -> ignorable PersonId {
  require details.relation != :visitor

  claim succeeds == is_allowed(old @people, old @next_id, details)
  claim if fails { identical(self, old self) }
  claim if succeeds { result == old @next_id and @next_id > result }
  claim if succeeds {
    @people.last() is some(added)
      and @people == old @people + [added]
      and added.id == result
      and has_details(added, details)
      and added.shares_meals == usually_shares_meals(added)
      and added.depends_on == usual_supporter(added)
  }

  id = @next_id
  if @refusal(id, details) is some(reason) { fail reason }
  @next_id += 1
  @people.push(Person {
    id,
    name: unicode.trim(details.name),
    relation: details.relation,
    age: details.age,
    lives_here: details.lives_here,
    shares_meals: guess_meals(details.relation),
    depends_on: guess_supporter(details.relation, details.age),
  })

  id
}

// An answer that equals the first guess for the old details becomes the guess for the new ones.
pub fn Household.correct(edit self, id: PersonId, details: Details) {
  require id == visitor_id or details.relation != :visitor

  claim succeeds == is_allowed(old @people, id, details)
  claim @people.size == old @people.size and @next_id == old @next_id
  claim every i, before in old @people {
    after = @people[i]
    if fails or before.id != id {
      after == before
    } else if id == visitor_id {
      after == Person { ..before, age: details.age }
    } else {
      is_meals_a_guess = before.shares_meals == usually_shares_meals(before)
      is_support_a_guess = before.depends_on == usual_supporter(before)
      has_details(after, details)
        and after.id == id
        and after.shares_meals
          == (if is_meals_a_guess { usually_shares_meals(after) } else { before.shares_meals })
        and after.depends_on
          == (if is_support_a_guess { usual_supporter(after) } else { before.depends_on })
    }
  }

  // A new name or a new address never costs her an answer about meals or support.
  claim every i, before in old @people {
    after = @people[i]
    if after.relation == before.relation and after.age == before.age {
      after.shares_meals == before.shares_meals and after.depends_on == before.depends_on
    }
  }

  if @refusal(id, details) is some(reason) { fail reason }
  edit listed = @people[@position_of(id) else return]
  if id == visitor_id {
    listed.age = details.age
    return
  }

  if listed.shares_meals == guess_meals(listed.relation) {
    listed.shares_meals = guess_meals(details.relation)
  }

  if listed.depends_on == guess_supporter(listed.relation, listed.age) {
    listed.depends_on = guess_supporter(details.relation, details.age)
  }

  listed.name = unicode.trim(details.name)
  listed.relation = details.relation
  listed.age = details.age
  listed.lives_here = details.lives_here
}

pub fn Household.set_shares_meals(edit self, id: PersonId, shares_meals: Bool) {
  claim @people.size == old @people.size and @next_id == old @next_id
  claim every i, before in old @people {
    @people[i] == if before.id == id { Person { ..before, shares_meals } } else { before }
  }

  @people[@position_of(id) else return].shares_meals = shares_meals
}

// This does nothing unless the supporter is nobody, or someone else who is listed.
pub fn Household.set_supporter(edit self, id: PersonId, supporter: PersonId?) {
  spec is_valid =
    supporter is none or (supporter != id and old @people.any(it => supporter == it.id))
  claim @people.size == old @people.size and @next_id == old @next_id
  claim every i, before in old @people {
    @people[i]
      == if before.id == id and is_valid {
        Person { ..before, depends_on: supporter }
      } else {
        before
      }
  }

  if supporter is some(other) and (other == id or @position_of(other) is none) { return }
  @people[@position_of(id) else return].depends_on = supporter
}

// The visitor can't be removed. Those who depended on this person get the first guess again.
pub fn Household.remove(edit self, id: PersonId) {
  spec is_removed = id != visitor_id and old @people.any(it => it.id == id)
  claim if not is_removed { identical(self, old self) }
  claim if is_removed {
    @people.size == old @people.size - 1 and @next_id == old @next_id
  }

  claim if is_removed {
    every before in old @people {
      depends_on = if before.depends_on == id { usual_supporter(before) } else { before.depends_on }
      @people.has(Person { ..before, depends_on }) == (before.id != id)
    }
  }

  // No child of hers under 18 who had someone to depend on is left with nobody.
  claim every before in old @people {
    if before.relation == :child
        and before.age is :child | :teen
        and before.depends_on is not none {
      every after in @people { after.id != before.id or after.depends_on is not none }
    }
  }

  if id == visitor_id { return }
  _ = @people.remove(@position_of(id) else return)
  spec rest = @people
  for at, edit listed in @people {
    invariant every i, before in rest {
      is_guessed = i < at and before.depends_on == id
      @people[i]
        == if is_guessed {
          Person { ..before, depends_on: usual_supporter(before) }
        } else {
          before
        }
    }

    if listed.depends_on == id {
      listed.depends_on = guess_supporter(listed.relation, listed.age)
    }
  }
}

fn Household.position_of(self, id: PersonId) -> Size? {
  @people.find_where(listed => listed.id == id)
}
