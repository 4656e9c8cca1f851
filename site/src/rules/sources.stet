// The incomes and costs that a household may have. What each program does with them is in
// income.stet and costs.stet.
import json { Json }
import ./household { Household }
import ./person { Person, PersonId, visitor_id }

// The kinds of money that are asked about. A payment's party is whoever is at its other end, who
// pays an income or gets a cost. For some kinds, she may name someone listed as that.
pub table Kind | label: Str              | is_cost: Bool | may_name_party: Bool {
  pay          | "Pay from work"         | false         | false
  pension      | "Pension or disability" | false         | false
  unemployment | "Unemployment benefit"  | false         | false
  support      | "Child support"         | false         | true
  other        | "Other income"          | false         | true
  board        | "Rent or board"         | false         | false
  rent         | "Rent or mortgage"      | true          | true
  care         | "Child care"            | true          | true
  medical      | "Medical bills"         | true          | false
}

// One person's income or cost of one kind. For board, `person` is who pays it, and the visitor
// receives it. Any that they pay to her partner at home is treated as paid to her.
pub data Source { person: PersonId, kind: Kind }

pub Kind is Json
pub Source is Json

pub fn Source.owner(self) -> PersonId {
  if @kind == :board { visitor_id } else { @person }
}

// Every income that the interview could ask about.
pub fn incomes(home: Household) -> List<Source> {
  claim has_no_repeats(result)
  claim every source: Source { result.has(source) == income_can_exist(home, source) }

  find(home, is_cost: false)
}

// Every cost that the interview could ask about.
pub fn costs(home: Household) -> List<Source> {
  claim has_no_repeats(result)
  claim every cost: Source { result.has(cost) == cost_can_exist(home, cost) }

  find(home, is_cost: true)
}

fn find(home: Household, is_cost: Bool) -> List<Source> {
  var found = List<Source>()
  for someone in home.people {
    for kind in Kind.all {
      if kind.is_cost == is_cost and may_have(someone, kind) {
        found.push(Source { person: someone.id, kind })
      }
    }
  }

  found
}

// Child support goes under the adult who receives it, but a benefit is the child's own.
fn may_have(someone: Person, kind: Kind) -> Bool {
  is_lodger = someone.lives_here and not someone.is_visitor() and not someone.relation.is_partner
  match kind {
    :pension | :medical => true
    :pay => someone.age != :child
    :unemployment | :support | :other => someone.age.is_adult
    :board => someone.age.is_adult and is_lodger
    :rent => someone.lives_here and someone.age.is_adult
    :care => someone.age == :child
  }
}

// Those whom she may name as this payment's party. Anyone can get a cost, but only an adult can pay
// an income.
pub fn possible_parties(home: Household, source: Source) -> List<Person> {
  claim result == home.people.filter(
    it => it.id != source.person and match source.kind {
      :support | :other => it.age is :adult | :senior
      :rent | :care => true
      else => false
    }
  )

  if not source.kind.may_name_party { return [] }
  home.people.filter(it => it.id != source.person and (source.kind.is_cost or it.age.is_adult))
}

pub spec fn has_no_repeats(sources: [Source]) -> Bool {
  every later in 0..sources.size {
    every earlier in 0..later { sources[earlier] != sources[later] }
  }
}

// The next two say what README.md does. The code is checked against them, so they share none of it.

// Whether there can be such an income in this household.
pub spec fn income_can_exist(home: Household, source: Source) -> Bool {
  any someone in home.people {
    is_adult = someone.age is :adult | :senior
    someone.id == source.person and match source.kind {
      :pension => true
      :pay => is_adult or someone.age == :teen
      :unemployment | :support | :other => is_adult
      :board => is_adult
        and someone.lives_here
        and someone.relation is :child | :parent | :relative | :unrelated
      :rent | :care | :medical => false
    }
  }
}

// Whether there can be such a cost in this household.
pub spec fn cost_can_exist(home: Household, cost: Source) -> Bool {
  any someone in home.people {
    someone.id == cost.person and match cost.kind {
      :rent => someone.lives_here and someone.age is :adult | :senior
      :care => someone.age == :child
      :medical => true
      else => false
    }
  }
}
