// The incomes that a household may have, and which of them each program counts.
import json { Json }
import ./household { Household }
import ./membership
import ./person { Person, PersonId, visitor_id }
import ./programs { Program }

pub table Kind | label: Str {
  pay          | "Pay from work"
  pension      | "Pension or disability"
  unemployment | "Unemployment benefit"
  support      | "Child support"
  board        | "Rent or board"
}

// One person's money of one kind. For board, `person` is who pays it, and the visitor receives it.
pub data Source { person: PersonId, kind: Kind }

pub Kind is Json
pub Source is Json

pub fn Source.receiver(self) -> PersonId {
  if @kind == :board { visitor_id } else { @person }
}

// Money that's paid for a young child goes under the adult who receives it.
fn may_have(someone: Person, kind: Kind) -> Bool {
  is_lodger = someone.lives_here and not someone.is_visitor() and not someone.relation.is_partner
  match kind {
    :pay | :pension => someone.age != :child
    :unemployment | :support => someone.age.is_adult
    :board => someone.age.is_adult and is_lodger
  }
}

pub spec fn has_no_repeats(sources: [Source]) -> Bool {
  every later in 0..sources.size {
    every earlier in 0..later { sources[earlier] != sources[later] }
  }
}

// Every income that the interview could ask about.
pub fn sources(home: Household) -> List<Source> {
  claim has_no_repeats(result)

  var found = List<Source>()
  for someone in home.people {
    for kind in Kind.all {
      if may_have(someone, kind) { found.push(Source { person: someone.id, kind }) }
    }
  }

  found
}

pub table counts_kind(program: Program, kind: Kind) -> Bool {
  :warmth or :clinic | :support           => false
  :roof              | :unemployment      => false
  :boost             | :pension           => false
  :fare              | :support or :board => false
  _                  | _                  => true
}

pub table counts_teen_pay(program: Program) -> Bool {
  :warmth or :clinic                  => true
  :pantry or :roof or :boost or :fare => false
}

// What a program does with one income.
pub table Treatment | text: Str {
  counted           | "Yes"
  outsider          | "No, outside this household"
  exempt_kind       | "No, not this kind"
  teen_pay          | "No, earned under 18"
  passed_within     | "No, paid within this household"
}

// When a program counts both the visitor and someone who pays her board, that board is only the
// payer's income changing hands. Adding it would count the same money twice.
pub fn treatment(program: Program, members: [Person], source: Source) -> Treatment {
  receiver = members.first_where(it => it.id == source.receiver()) else return :outsider
  if source.kind == :board and members.any(it => it.id == source.person) { return :passed_within }
  if not counts_kind(program, source.kind) { return :exempt_kind }
  if source.kind == :pay and receiver.age == :teen and not counts_teen_pay(program) {
    return :teen_pay
  }

  :counted
}

pub fn counted(program: Program, home: Household) -> List<Source> {
  // Nobody's income is counted twice, whether by being listed again or by being passed on as board.
  claim has_no_repeats(result)
  claim every source in result {
    membership.members(program, home).any(it => it.id == source.person) == (source.kind != :board)
  }

  members = membership.members(program, home)
  sources(home).filter(source => treatment(program, members, source) == :counted)
}
