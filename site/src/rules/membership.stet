// How each program draws its own family unit, and why each person is in it or out of it.
import ./household { Household }
import ./person { Person, PersonId, visitor_id }
import ./programs { Program }

pub table Reason  | is_counted: Bool | text: Str {
  applicant       | true             | "The one applying"
  spouse          | true             | "Your spouse"
  partner         | true             | "Your partner"
  young_child     | true             | "Your child under 18"
  young_dependent | true             | "Under 18, and depends on you or your partner"
  shares_meals    | true             | "Shares your meals"
  same_roof       | true             | "Lives with you"
  family          | true             | "Family who lives with you"
  dependent       | true             | "Depends on you"
  supporter       | true             | "Supports you"
  linked          | true             | "Linked to you by support, through someone else"
  lives_elsewhere | false            | "Lives elsewhere"
  eats_apart      | false            | "Eats separately"
  unrelated       | false            | "Not related to you"
  independent     | false            | "Not linked to you by support"
  other_adult     | false            | "An adult who isn’t your partner"
  other_child     | false            | "Doesn’t depend on you or a partner at home"
  not_spouse      | false            | "Not your spouse"
}

pub table who_counts(program: Program) -> Str {
  :pantry => "Everyone at home who shares your meals. Your spouse and your children under 18 count even if they eat separately."
  :warmth => "Everyone under your roof, related or not."
  :clinic => "You, your spouse, and everyone linked to either of you by who depends on whom, wherever they live."
  :roof   => "You, and the partner and relatives who live with you."
  :boost  => "You, your partner at home, and anyone under 18 at home who is your child or depends on either of you."
  :fare   => "Just you, and a spouse who lives with you."
}

// Whom each program counts, as README.md has it. This is what the code below is checked against, so
// it names each case itself, and doesn't read the tables' columns.
pub spec fn belongs(program: Program, home: Household, someone: Person) -> Bool {
  is_spouse = someone.relation == :spouse
  is_under_18 = someone.age is :child | :teen
  is_young_child = someone.relation == :child and is_under_18
  if someone.id == visitor_id { return true }
  match program {
    :pantry => someone.lives_here and (someone.shares_meals or is_spouse or is_young_child)
    :warmth => someone.lives_here
    :clinic => is_linked(home, someone.id)
    :roof => someone.lives_here and someone.relation != :unrelated
    :boost => {
      is_young_dependent = is_under_18 and depends_on_couple(home, someone)
      is_partner_at_home(someone) or (someone.lives_here and (is_young_child or is_young_dependent))
    }
    :fare => someone.lives_here and is_spouse
  }
}

spec fn is_partner_at_home(someone: Person) -> Bool {
  someone.lives_here and someone.relation is :spouse | :partner
}

spec fn depends_on_couple(home: Household, someone: Person) -> Bool {
  any other in home.people {
    someone.depends_on == other.id and (other.id == visitor_id or is_partner_at_home(other))
  }
}

// A chain of support leads from the visitor or her spouse to this person. That is, no group that
// has the two of them can leave this person out without cutting a link.
spec fn is_linked(home: Household, id: PersonId) -> Bool {
  every group: Set<PersonId> {
    if has_couple(home, group) and cuts_no_link(home, group) { group.has(id) }
  }
}

spec fn has_couple(home: Household, group: Set<PersonId>) -> Bool {
  every someone in home.people {
    if someone.id == visitor_id or someone.relation == :spouse { group.has(someone.id) }
  }
}

spec fn cuts_no_link(home: Household, group: Set<PersonId>) -> Bool {
  every someone in home.people {
    if someone.depends_on is some(supporter) { group.has(someone.id) == group.has(supporter) }
  }
}

// Whether a reason's words are true of this person.
spec fn is_true_of(given: Reason, home: Household, someone: Person) -> Bool {
  is_under_18 = someone.age is :child | :teen
  is_dependent = someone.depends_on == visitor_id
  is_supporter = home.people[0].depends_on == someone.id
  match given {
    :applicant => someone.id == visitor_id
    :spouse => someone.relation == :spouse
    :partner => someone.relation == :partner
    :young_child => is_under_18 and someone.relation == :child
    :young_dependent => is_under_18 and depends_on_couple(home, someone)
    :shares_meals => someone.lives_here and someone.shares_meals
    :same_roof => someone.lives_here
    :family => someone.lives_here and someone.relation != :unrelated
    :dependent => is_dependent
    :supporter => is_supporter
    :linked => is_linked(home, someone.id) and not is_dependent and not is_supporter
    :lives_elsewhere => not someone.lives_here
    :eats_apart => not someone.shares_meals
    :unrelated => someone.relation == :unrelated
    :independent => not is_linked(home, someone.id)
    :other_adult => not is_under_18 and someone.relation is not :spouse | :partner
    :other_child => is_under_18 and not depends_on_couple(home, someone)
    :not_spouse => someone.relation != :spouse
  }
}

pub fn members(program: Program, home: Household) -> List<Person> {
  claim result == home.people.filter(someone => belongs(program, home, someone))

  home.people.filter(someone => reason(program, home, someone).is_counted)
}

pub fn reason(program: Program, home: Household, someone: Person) -> Reason {
  claim if someone.id == visitor_id { result.is_counted }
  claim if home.people.has(someone) { result.is_counted == belongs(program, home, someone) }
  claim if home.people.has(someone) { is_true_of(result, home, someone) }

  if someone.is_visitor() { return :applicant }
  match program {
    :clinic => by_support(home, someone)
    _ if not someone.lives_here => :lives_elsewhere
    :pantry => by_meals(someone)
    :warmth => :same_roof
    :roof => if someone.relation == :unrelated { :unrelated } else { :family }
    :boost => by_parenting(home, someone)
    :fare => if someone.relation == :spouse { :spouse } else { :not_spouse }
  }
}

fn by_meals(someone: Person) -> Reason {
  if someone.shares_meals { return :shares_meals }
  if someone.relation == :spouse { return :spouse }
  if someone.relation == :child and not someone.age.is_adult { return :young_child }
  :eats_apart
}

fn by_parenting(home: Household, someone: Person) -> Reason {
  if someone.relation == :spouse { return :spouse }
  if someone.relation == :partner { return :partner }
  if someone.age.is_adult { return :other_adult }
  if someone.relation == :child { return :young_child }
  couple = home.people.filter(it => it.is_visitor() or (it.relation.is_partner and it.lives_here))
  if couple.any(it => someone.depends_on == it.id) { :young_dependent } else { :other_child }
}

fn by_support(home: Household, someone: Person) -> Reason {
  if someone.relation == :spouse { return :spouse }
  if someone.depends_on == visitor_id { return :dependent }
  if home.find(visitor_id)?.depends_on == someone.id { return :supporter }
  if support_circle(home).has(someone.id) { :linked } else { :independent }
}

// Follows support in both directions from the visitor and her spouse. No chain has more links than
// there are people, so that many rounds are enough, even if two people depend on each other.
fn support_circle(home: Household) -> Set<PersonId> {
  claim has_couple(home, result) and cuts_no_link(home, result)
  claim every id in result { is_linked(home, id) }

  couple = home.people.filter(it => it.is_visitor() or it.relation == :spouse)
  var circle = Set.of(couple.map(it => it.id))
  for round in 0..home.people.size {
    invariant has_couple(home, circle) and every id in circle { is_linked(home, id) }

    // Each round takes in someone new, until there's nobody left to take in.
    invariant cuts_no_link(home, circle) or head_count(home, circle) > round

    widen(edit circle, home)
  }

  circle
}

spec fn head_count(home: Household, group: Set<PersonId>) -> Int {
  home.people.count(it => group.has(it.id))
}

// Takes in both ends of each link that has one end in the circle.
fn widen(edit circle: Set<PersonId>, home: Household) {
  proved require every id in circle { is_linked(home, id) }

  claim every id in old circle { circle.has(id) }
  claim every id in circle { is_linked(home, id) }
  claim cuts_no_link(home, circle) or head_count(home, circle) > head_count(home, old circle)

  for at, dependent in home.people {
    invariant every id in old circle { circle.has(id) }

    // Either someone new has come in, or none of the links so far has just one end in the circle.
    invariant home.people.any(it => circle.has(it.id) and not (old circle).has(it.id))
      or every done in home.people[..at] {
        if done.depends_on is some(other) { circle.has(done.id) == circle.has(other) }
      }

    supporter = dependent.depends_on else continue
    if circle.has(supporter) or circle.has(dependent.id) {
      circle.add(supporter)
      circle.add(dependent.id)
    }
  }
}
