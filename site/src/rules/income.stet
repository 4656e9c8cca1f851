// Which of a household's incomes each program counts.
import ./answers { Answers }
import ./household { Household }
import ./membership
import ./person { Person, PersonId }
import ./programs { Program }
import ./sources { Kind, Source }

// This says what README.md does. The code is checked against it, so it shares none of that.
pub spec fn should_treat(
  program: Program,
  home: Household,
  said: Answers,
  source: Source,
) -> Treatment {
  is_member = any someone in home.people {
    someone.id == source.person and membership.belongs(program, home, someone)
  }

  is_supported = any someone in home.people {
    membership.belongs(program, home, someone) and home.lives_on(source.person, someone.id)
  }

  is_payer_a_member = any someone in home.people {
    said.party(source) == someone.id and membership.belongs(program, home, someone)
  }

  is_payer_supported = said.party(source) is some(payer) and any someone in home.people {
    membership.belongs(program, home, someone) and home.lives_on(payer, someone.id)
  }

  is_under_18 = home.people.any(it => it.id == source.person and it.age is :child | :teen)
  if source.kind == :board and is_member { return :passed_within }
  if source.kind == :board and is_supported { return :passed_back }
  if source.kind != :board and not is_member { return :outsider }
  match (program, source.kind) {
    (:warmth | :clinic | :fare, :support) => :exempt_kind
    (_, :support | :other) if is_payer_a_member => :passed_within
    (_, :support | :other) if is_payer_supported => :passed_back
    (:roof, :unemployment) | (:boost, :pension) | (:fare, :board) => :exempt_kind
    (:pantry | :roof | :boost, :pay) if is_under_18 => :teen_pay
    else => :counted
  }
}

pub table counts_kind(program: Program, kind: Kind) -> Bool {
  :warmth or :clinic | :support           => false
  :roof              | :unemployment      => false
  :boost             | :pension           => false
  :fare              | :support or :board => false
  _                  | _                  => true
}

pub table counts_teen_pay(program: Program) -> Bool {
  :warmth or :clinic                  => true
  :pantry or :roof or :boost or :fare => false
}

// What a program does with one income.
pub table Treatment | text: Str {
  counted           | "Yes"
  outsider          | "No, outside this household"
  exempt_kind       | "No, not this kind"
  teen_pay          | "No, earned under 18"
  passed_within     | "No, paid within this household"
  passed_back       | "No, this household supports them"
}

pub fn treatment(
  program: Program,
  home: Household,
  members: [Person],
  said: Answers,
  source: Source,
) -> Treatment {
  receiver = members.first_where(it => it.id == source.owner()) else return :outsider
  if source.kind == :board and own_money(home, members, source.person) is some(reason) {
    return reason
  }

  if not counts_kind(program, source.kind) { return :exempt_kind }
  if source.kind.may_name_party and said.party(source) is some(payer) {
    return own_money(home, members, payer) else :counted
  }

  if source.kind == :pay and receiver.age == :teen and not counts_teen_pay(program) {
    return :teen_pay
  }

  :counted
}

// When a program counts both ends of a payment, it's only the payer's income changing hands. Adding
// it would count the same money twice, and so would adding a payment from someone who lives on a
// counted person's money.
fn own_money(home: Household, members: [Person], payer: PersonId) -> Treatment? {
  spec is_member = members.any(it => it.id == payer)
  spec is_supported = any member in members { home.lives_on(payer, member.id) }
  claim result
    == if is_member { :passed_within } else if is_supported { :passed_back } else { none }

  if members.any(it => it.id == payer) { return :passed_within }
  providers = home.providers(payer)
  if members.any(it => providers.has(it.id)) { :passed_back } else { none }
}

// "How we counted" gives the right reason for each income, whether or not it's counted.
pub proof fn treatment_is_right(
  program: Program,
  home: Household,
  members: [Person],
  said: Answers,
  source: Source,
) {
  require members == home.people.filter(someone => membership.belongs(program, home, someone))
  require sources.income_can_exist(home, source)

  claim treatment(program, home, members, said, source) == should_treat(program, home, said, source)
}

pub fn counted(program: Program, home: Household, said: Answers) -> List<Source> {
  // No income is listed twice. Each is a member's own, or else board from someone who isn't one.
  claim sources.has_no_repeats(result)
  claim every source in result {
    membership.members(program, home).any(it => it.id == source.person) == (source.kind != :board)
  }

  // It counts every income that it should, and no other. That leaves out the members' own money,
  // whether it's passed on as board, child support or other income.
  claim result.all(it => not it.kind.is_cost)
  claim every source: Source {
    result.has(source)
      == (sources.income_can_exist(home, source)
        and should_treat(program, home, said, source) == :counted)
  }

  members = membership.members(program, home)
  sources.incomes(home)
    .filter(source => treatment(program, home, members, said, source) == :counted)
}

// A total from several payers names nobody. That can't count an income twice, so long as a program
// that counts child support counts no adult but family at home and those who share her meals.
pub proof fn child_support_is_outside_money(
  program: Program,
  home: Household,
  said: Answers,
  source: Source,
) {
  require source.kind == :support and counted(program, home, said).has(source)

  claim every member in membership.members(program, home) { member.lives_here }
  claim every member in membership.members(program, home) {
    member.relation != :unrelated or member.shares_meals or member.age is :child | :teen
  }
}

// With no payer named, three programs count the child support of each adult whom they count.
pub proof fn unnamed_support_always_counts(
  program: Program,
  home: Household,
  said: Answers,
  source: Source,
) {
  require source.kind == :support and said.party(source) is none

  claim counted(program, home, said).has(source)
    == (program is :pantry | :roof | :boost
      and membership.members(program, home)
        .any(it => it.id == source.person and it.age is :adult | :senior))
}

// With no payer named, every program counts the other income of each adult whom it counts.
pub proof fn unnamed_other_income_always_counts(
  program: Program,
  home: Household,
  said: Answers,
  source: Source,
) {
  require source.kind == :other and said.party(source) is none

  claim counted(program, home, said).has(source) == membership.members(program, home)
    .any(it => it.id == source.person and it.age is :adult | :senior)
}

// Whatever regular money an adult gets, there's a place for it. Besides pay, which child care can
// cancel, they have a kind of income that no program that counts them leaves out.
pub proof fn any_money_has_a_place(home: Household, someone: Person) {
  require home.people.has(someone) and someone.age is :adult | :senior

  claim any kind: Kind {
    kind != :pay and every program: Program {
      if membership.belongs(program, home, someone) {
        counted(program, home, Answers {}).has(Source { person: someone.id, kind })
      }
    }
  }
}
