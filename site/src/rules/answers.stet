// What the visitor has said about each income and each cost, as a sum a month.
import json { Json }
import ./household { Household }
import ./person { PersonId }
import ./range { Cents, Range }
import ./sources { Source }

pub type Answer =
  | unasked
  | nothing    // There's no such income or cost.
  | something  // There is, and its size is still to be asked.
  | unknown    // The visitor couldn't say.
  | rough(Range)
  | only_rough(Range)  // She was asked for the exact figure, and didn't have it.
  | exact(Cents)

pub data Answers {
  given: Map<Source, Answer> = Map(),
  payees: Map<Source, PersonId> = Map(),  // Who gets each cost that goes to someone listed.
  payers: Map<Source, PersonId> = Map(),  // Who pays each income that someone listed pays.
}

pub Answer is Json
pub Answers is Json

// Whether a visitor could truthfully give this answer about this amount.
pub spec fn Answer.is_true_of(self, amount: Int) -> Bool {
  amount >= 0 and match self {
    :nothing => amount == 0
    :exact(figure) => amount == figure
    :rough(given) | :only_rough(given) => given.low <= amount <= (given.high else amount)
    :unasked | :something | :unknown => true
  }
}

// Every amount that the income or cost could be. One that hasn't been measured could be anything.
pub fn Answer.possible(self) -> Range {
  claim every amount: Int { result.has(amount) == @is_true_of(amount) }

  match self {
    :unasked | :something | :unknown => Range.at_least(0)
    :nothing => Range.exactly(0)
    :rough(given) | :only_rough(given) => given
    :exact(amount) => Range.exactly(amount)
  }
}

// A range of the visitor's own, whose ends she may give either way round.
pub fn Answer.between(one_end: Cents, other_end: Cents) -> Answer {
  claim every amount: Int {
    result.is_true_of(amount) == (one_end <= amount <= other_end or other_end <= amount <= one_end)
  }

  // If she gives the same figure twice, she won't be asked for it a third time.
  claim if one_end == other_end { result is :exact(_) } else { result is :rough(_) }

  (low, high) = (min(one_end, other_end), max(one_end, other_end))
  if low == high { :exact(low) } else { :rough(Range { low, high }) }
}

pub fn Answer.is_pending(self) -> Bool { self is :unasked | :something }

pub fn Answer.is_measured(self) -> Bool { not @is_pending() and self is not :unknown }

// Puts back a question that the visitor couldn't answer, so that the interview can ask it again.
pub fn Answer.reopened(self) -> Answer {
  claim result.possible() == @possible() and result is not :unknown | :only_rough(_)

  match self {
    :unknown => :unasked
    :only_rough(given) => :rough(given)
    else => self
  }
}

pub fn Answers.about(self, source: Source) -> Answer {
  claim if @given.has(source) { @given.get(source) == result } else { result == :unasked }

  @given.get(source) else :unasked
}

// The end of an answer that leaves the least after costs, which for a cost is its top. None is
// without bound.
pub fn Answers.at_poorest(self, source: Source) -> Cents? {
  given = @about(source).possible()
  if source.kind.is_cost { given.high } else { given.low }
}

pub fn Answers.at_richest(self, source: Source) -> Cents? {
  given = @about(source).possible()
  if source.kind.is_cost { given.low } else { given.high }
}

pub fn Answers.payee(self, cost: Source) -> PersonId? { @payees.get(cost) }

pub fn Answers.payer(self, source: Source) -> PersonId? { @payers.get(source) }

// Whoever she has named at the other end of a payment, whichever way it goes.
pub fn Answers.party(self, source: Source) -> PersonId? {
  if source.kind.is_cost { @payee(source) } else { @payer(source) }
}

pub fn Answers.set(edit self, source: Source, answer: Answer) {
  claim every other: Source {
    @about(other) == if other == source { answer } else { (old self).about(other) }
  }

  // Nobody gets a cost, or pays an income, that there's none of.
  claim every other: Source {
    @payee(other)
      == if other == source and answer == :nothing { none } else { (old self).payee(other) }
  }

  claim every other: Source {
    @payer(other)
      == if other == source and answer == :nothing { none } else { (old self).payer(other) }
  }

  @given[source] = answer
  if answer == :nothing {
    @set_payee(source, none)
    @set_payer(source, none)
  }
}

pub fn Answers.set_payee(edit self, cost: Source, payee: PersonId?) {
  require payee is none or (cost.kind.may_name_payee and payee != cost.person)

  claim identical(@given, old @given) and identical(@payers, old @payers)
  claim every other: Source {
    @payee(other) == if other == cost { payee } else { (old self).payee(other) }
  }

  match payee {
    some(id) => @payees[cost] = id
    none => _ = @payees.swap_remove(cost)
  }
}

pub fn Answers.set_payer(edit self, source: Source, payer: PersonId?) {
  require payer is none or (source.kind.may_name_payer and payer != source.person)

  claim identical(@given, old @given) and identical(@payees, old @payees)
  claim every other: Source {
    @payer(other) == if other == source { payer } else { (old self).payer(other) }
  }

  match payer {
    some(id) => @payers[source] = id
    none => _ = @payers.swap_remove(source)
  }
}

pub fn Answers.set_party(edit self, source: Source, party: PersonId?) {
  claim identical(@given, old @given)
  claim every other: Source {
    @party(other) == if other == source { party } else { (old self).party(other) }
  }

  if source.kind.is_cost { @set_payee(source, party) } else { @set_payer(source, party) }
}

// Forgets this person's incomes and costs, any cost that was paid to them, and any income
// that they were named as paying.
pub fn Answers.forget(edit self, id: PersonId) {
  claim every source: Source {
    (payee, payer) = ((old self).payee(source), (old self).payer(source))
    is_theirs = source.person == id
    is_forgotten = is_theirs or payee == id or payer == id
    @about(source) == (if is_forgotten { :unasked } else { (old self).about(source) })
      and @payee(source) == (if is_theirs or payee == id { none } else { payee })
      and @payer(source) == (if is_theirs or payer == id { none } else { payer })
  }

  @given.retain((source, _) => {
    source.person != id and @payees.get(source) != id and @payers.get(source) != id
  })

  @payees.retain((cost, payee) => cost.person != id and payee != id)
  @payers.retain((source, payer) => source.person != id and payer != id)
}

// Only an adult can be named as a payer, so any income from someone younger is unasked again.
pub fn Answers.forget_young_payers(edit self, home: Household) {
  claim identical(@payees, old @payees)
  claim every source: Source {
    if home.people.any(it => (old self).payer(source) == it.id and it.age is :child | :teen) {
      @about(source) == :unasked and @payer(source) is none
    } else {
      @about(source) == (old self).about(source) and @payer(source) == (old self).payer(source)
    }
  }

  young = home.people.filter(it => not it.age.is_adult)
  @given.retain((source, _) => not young.any(it => @payers.get(source) == it.id))
  @payers.retain((_, payer) => not young.any(it => payer == it.id))
}
