// Whom each program counts, and which of their incomes.
part of promises

// A total from several payers names nobody. That can't count an income twice, so long as a program
// that counts child support counts no adult but family at home and those who share her meals.
pub proof fn child_support_is_outside_money(
  program: Program,
  home: Household,
  said: Answers,
  source: Source,
) {
  require source.kind == :support and income.counted(program, home, said).has(source)

  claim every member in membership.members(program, home) { member.lives_here }
  claim every member in membership.members(program, home) {
    member.relation != :unrelated or member.shares_meals or member.age is :child | :teen
  }
}

// With no payer named, three programs count the child support of each adult whom they count.
pub proof fn unnamed_support_always_counts(
  program: Program,
  home: Household,
  said: Answers,
  source: Source,
) {
  require source.kind == :support and said.party(source) is none

  claim income.counted(program, home, said).has(source)
    == (program is :pantry | :roof | :boost
      and membership.members(program, home)
        .any(it => it.id == source.person and it.age is :adult | :senior))
}

// With no payer named, every program counts the other income of each adult whom it counts. So
// whatever regular money an adult gets, there's a place for it that child care can't cancel.
pub proof fn unnamed_other_income_always_counts(
  program: Program,
  home: Household,
  said: Answers,
  source: Source,
) {
  require source.kind == :other and said.party(source) is none

  claim income.counted(program, home, said).has(source) == membership.members(program, home)
    .any(it => it.id == source.person and it.age is :adult | :senior)
}

// Amounts have no say in whom a program counts, or in which incomes and costs.
pub proof fn amounts_leave_the_test_alone(
  program: Program,
  home: Household,
  said: Answers,
  later: Answers,
) {
  require identical(later.parties, said.parties)

  claim if screen(program, home, said) returns found {
    if screen(program, home, later) returns again { again.is_same_test_as(found) }
  }
}

// Naming a payer has no say in whom a program counts, in its limit, or in any income but that.
pub proof fn payers_leave_the_rest_alone(
  program: Program,
  home: Household,
  said: Answers,
  later: Answers,
) {
  claim if screen(program, home, said) returns found {
    if screen(program, home, later) returns again {
      again.members == found.members and again.limit == found.limit and every source: Source {
        if source.kind is not :support | :other or later.party(source) == said.party(source) {
          again.counted.has(source) == found.counted.has(source)
        }
      }
    }
  }
}
