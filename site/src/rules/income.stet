// Which of a household's incomes each program counts.
import ./answers { Answers }
import ./household { Household }
import ./membership
import ./person { Person, PersonId }
import ./programs { Program }
import ./sources { Kind, Source }

pub table counts_kind(program: Program, kind: Kind) -> Bool {
  :warmth or :clinic | :support           => false
  :roof              | :unemployment      => false
  :boost             | :pension           => false
  :fare              | :support or :board => false
  _                  | _                  => true
}

pub table counts_teen_pay(program: Program) -> Bool {
  :warmth or :clinic                  => true
  :pantry or :roof or :boost or :fare => false
}

// What a program does with one income.
pub table Treatment | text: Str {
  counted           | "Yes"
  outsider          | "No, outside this household"
  exempt_kind       | "No, not this kind"
  teen_pay          | "No, earned under 18"
  passed_within     | "No, paid within this household"
  passed_back       | "No, this household supports them"
}

pub fn treatment(
  program: Program,
  home: Household,
  members: [Person],
  said: Answers,
  source: Source,
) -> Treatment {
  // "How we counted" gives the right reason for each income, whether or not it's counted.
  claim if members == home.people.filter(someone => membership.belongs(program, home, someone))
      and sources.income_can_exist(home, source) {
    result == should_treat(program, home, said, source)
  }

  receiver = members.first_where(it => it.id == source.owner()) else return :outsider
  if source.kind == :board and own_money(home, members, source.person) is some(reason) {
    return reason
  }

  if not counts_kind(program, source.kind) { return :exempt_kind }
  if source.kind.may_name_party and said.party(source) is some(payer) {
    return own_money(home, members, payer) else :counted
  }

  if source.kind == :pay and receiver.age == :teen and not counts_teen_pay(program) {
    return :teen_pay
  }

  :counted
}

// When a program counts both ends of a payment, it's only the payer's income changing hands. Adding
// it would count the same money twice, and so would adding a payment from someone who lives on a
// counted person's money.
fn own_money(home: Household, members: [Person], payer: PersonId) -> Treatment? {
  spec is_member = members.any(it => it.id == payer)
  spec is_supported = any member in members { home.lives_on(payer, member.id) }
  claim result
    == if is_member { :passed_within } else if is_supported { :passed_back } else { none }

  if members.any(it => it.id == payer) { return :passed_within }
  providers = home.providers(payer)
  if members.any(it => providers.has(it.id)) { :passed_back } else { none }
}

pub fn counted(program: Program, home: Household, said: Answers) -> List<Source> {
  // No income is listed twice. Each is a member's own, or else board from someone who isn't one.
  claim sources.has_no_repeats(result)
  claim every source in result {
    membership.members(program, home).any(it => it.id == source.person) == (source.kind != :board)
  }

  // It counts every income that it should, and no other. That leaves out the members' own money,
  // whether it's passed on as board, child support or other income.
  claim result.all(it => not it.kind.is_cost)
  claim every source: Source {
    result.has(source)
      == (sources.income_can_exist(home, source)
        and should_treat(program, home, said, source) == :counted)
  }

  members = membership.members(program, home)
  sources.incomes(home)
    .filter(source => treatment(program, home, members, said, source) == :counted)
}

// This says what README.md does. The code is checked against it, so it shares none of that.
pub spec fn should_treat(
  program: Program,
  home: Household,
  said: Answers,
  source: Source,
) -> Treatment {
  is_member = any someone in home.people {
    someone.id == source.person and membership.belongs(program, home, someone)
  }

  is_supported = any someone in home.people {
    membership.belongs(program, home, someone) and home.lives_on(source.person, someone.id)
  }

  is_payer_a_member = any someone in home.people {
    said.party(source) == someone.id and membership.belongs(program, home, someone)
  }

  is_payer_supported = said.party(source) is some(payer) and any someone in home.people {
    membership.belongs(program, home, someone) and home.lives_on(payer, someone.id)
  }

  is_under_18 = home.people.any(it => it.id == source.person and it.age is :child | :teen)
  if source.kind == :board and is_member { return :passed_within }
  if source.kind == :board and is_supported { return :passed_back }
  if source.kind != :board and not is_member { return :outsider }
  match (program, source.kind) {
    (:warmth | :clinic | :fare, :support) => :exempt_kind
    (_, :support | :other) if is_payer_a_member => :passed_within
    (_, :support | :other) if is_payer_supported => :passed_back
    (:roof, :unemployment) | (:boost, :pension) | (:fare, :board) => :exempt_kind
    (:pantry | :roof | :boost, :pay) if is_under_18 => :teen_pay
    else => :counted
  }
}
