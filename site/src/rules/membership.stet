// How each program draws its own family unit, and why each person is in it or out of it.
import ./household { Household }
import ./person { Person, PersonId, visitor_id }
import ./programs { Program }

pub table Reason  | is_counted: Bool | text: Str {
  applicant       | true             | "The one applying"
  spouse          | true             | "Your spouse"
  partner         | true             | "Your partner"
  young_child     | true             | "Your child under 18"
  young_dependent | true             | "Under 18, and depends on you or your partner"
  shares_meals    | true             | "Shares your meals"
  same_roof       | true             | "Lives with you"
  family          | true             | "Family who lives with you"
  dependent       | true             | "Depends on you"
  supporter       | true             | "Supports you"
  linked          | true             | "Linked to you by support, through someone else"
  lives_elsewhere | false            | "Lives elsewhere"
  eats_apart      | false            | "Eats separately"
  unrelated       | false            | "Not related to you"
  independent     | false            | "Not linked to you by support"
  other_adult     | false            | "An adult who isn’t your partner"
  other_child     | false            | "Doesn’t depend on you or a partner at home"
  not_spouse      | false            | "Not your spouse"
}

pub table who_counts(program: Program) -> Str {
  :pantry => "Everyone at home who shares your meals. Your spouse and your children under 18 count even if they eat separately."
  :warmth => "Everyone under your roof, related or not."
  :clinic => "You, your spouse, and everyone linked to either of you by who depends on whom, wherever they live."
  :roof   => "You, and the partner and relatives who live with you."
  :boost  => "You, your partner at home, and anyone under 18 at home who is your child or depends on either of you."
  :fare   => "Just you, and a spouse who lives with you."
}

pub fn members(program: Program, home: Household) -> List<Person> {
  home.people.filter(someone => reason(program, home, someone).is_counted)
}

pub fn reason(program: Program, home: Household, someone: Person) -> Reason {
  claim if someone.id == visitor_id { result.is_counted }

  if someone.is_visitor() { return :applicant }
  match program {
    :clinic => by_support(home, someone)
    _ if not someone.lives_here => :lives_elsewhere
    :pantry => by_meals(someone)
    :warmth => :same_roof
    :roof => if someone.relation == :unrelated { :unrelated } else { :family }
    :boost => by_parenting(home, someone)
    :fare => if someone.relation == :spouse { :spouse } else { :not_spouse }
  }
}

fn by_meals(someone: Person) -> Reason {
  if someone.shares_meals { return :shares_meals }
  if someone.relation == :spouse { return :spouse }
  if someone.relation == :child and not someone.age.is_adult { return :young_child }
  :eats_apart
}

fn by_parenting(home: Household, someone: Person) -> Reason {
  if someone.relation == :spouse { return :spouse }
  if someone.relation == :partner { return :partner }
  if someone.age.is_adult { return :other_adult }
  if someone.relation == :child { return :young_child }
  couple = home.people.filter(it => it.is_visitor() or (it.relation.is_partner and it.lives_here))
  if couple.any(it => someone.depends_on == it.id) { :young_dependent } else { :other_child }
}

fn by_support(home: Household, someone: Person) -> Reason {
  if someone.relation == :spouse { return :spouse }
  if someone.depends_on == visitor_id { return :dependent }
  if home.find(visitor_id)?.depends_on == someone.id { return :supporter }
  if support_circle(home).has(someone.id) { :linked } else { :independent }
}

// Follows support in both directions from the visitor and her spouse. No chain has more links than
// there are people, so that many rounds are enough, even if two people depend on each other.
fn support_circle(home: Household) -> Set<PersonId> {
  couple = home.people.filter(it => it.is_visitor() or it.relation == :spouse)
  var circle = Set.of(couple.map(it => it.id))
  for _ in 0..home.people.size {
    for dependent in home.people {
      supporter = dependent.depends_on else continue
      if circle.has(supporter) or circle.has(dependent.id) {
        circle.add(supporter)
        circle.add(dependent.id)
      }
    }
  }

  circle
}
