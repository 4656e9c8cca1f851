// What the visitor has said about each income and each cost, as a sum a month.
import json { Json }
import ./household { Household }
import ./person { PersonId }
import ./range { Cents, Range }
import ./sources { Source }

pub type Answer =
  | unasked
  | nothing    // There's no such income or cost.
  | something  // There is, and its size is still to be asked.
  | unknown    // The visitor couldn't say.
  | rough(Range)
  | only_rough(Range)  // She was asked for the exact figure, and didn't have it.
  | exact(Cents)

pub data Answers {
  given: Map<Source, Answer> = Map(),
  parties: Map<Source, PersonId> = Map(),  // Who pays an income or gets a cost, if she named them.
}

pub Answer is Json

// Whether a visitor could truthfully give this answer about this amount.
pub spec fn Answer.is_true_of(self, amount: Int) -> Bool {
  amount >= 0 and match self {
    :nothing => amount == 0
    :exact(figure) => amount == figure
    :rough(given) | :only_rough(given) => given.low <= amount <= (given.high else amount)
    :unasked | :something | :unknown => true
  }
}

// Every amount that the income or cost could be. One that hasn't been measured could be anything.
pub fn Answer.possible(self) -> Range {
  claim every amount: Int { result.has(amount) == @is_true_of(amount) }

  match self {
    :unasked | :something | :unknown => Range.at_least(0)
    :nothing => Range.exactly(0)
    :rough(given) | :only_rough(given) => given
    :exact(amount) => Range.exactly(amount)
  }
}

// A range of the visitor's own, whose ends she may give either way round.
pub fn Answer.between(one_end: Cents, other_end: Cents) -> Answer {
  claim every amount: Int {
    result.is_true_of(amount) == (one_end <= amount <= other_end or other_end <= amount <= one_end)
  }

  // If she gives the same figure twice, she won't be asked for it a third time.
  claim if one_end == other_end { result is :exact(_) } else { result is :rough(_) }

  (low, high) = (min(one_end, other_end), max(one_end, other_end))
  if low == high { :exact(low) } else { :rough(Range { low, high }) }
}

pub fn Answer.is_pending(self) -> Bool { self is :unasked | :something }

pub fn Answer.is_measured(self) -> Bool { not @is_pending() and self is not :unknown }

// Puts back a question that the visitor couldn't answer, so that the interview can ask it again.
pub fn Answer.reopened(self) -> Answer {
  claim result.possible() == @possible() and result is not :unknown | :only_rough(_)

  match self {
    :unknown => :unasked
    :only_rough(given) => :rough(given)
    else => self
  }
}

pub fn Answers.about(self, source: Source) -> Answer {
  claim if @given.has(source) { @given.get(source) == result } else { result == :unasked }

  @given.get(source) else :unasked
}

// The end of an answer that leaves the least after costs, which for a cost is its top. None is
// without bound.
pub fn Answers.at_poorest(self, source: Source) -> Cents? {
  given = @about(source).possible()
  if source.kind.is_cost { given.high } else { given.low }
}

pub fn Answers.at_richest(self, source: Source) -> Cents? {
  given = @about(source).possible()
  if source.kind.is_cost { given.low } else { given.high }
}

// Whoever she has named as paying this income, or as getting this cost.
pub fn Answers.party(self, source: Source) -> PersonId? { @parties.get(source) }

pub fn Answers.set(edit self, source: Source, answer: Answer) {
  claim every other: Source {
    @about(other) == if other == source { answer } else { (old self).about(other) }
  }

  // Nobody gets a cost, or pays an income, that there's none of.
  claim every other: Source {
    @party(other)
      == if other == source and answer == :nothing { none } else { (old self).party(other) }
  }

  @given[source] = answer
  if answer == :nothing { @set_party(source, none) }
}

pub fn Answers.set_party(edit self, source: Source, party: PersonId?) {
  require party is none or (source.kind.may_name_party and party != source.person)

  claim identical(@given, old @given)
  claim every other: Source {
    @party(other) == if other == source { party } else { (old self).party(other) }
  }

  match party {
    some(id) => @parties[source] = id
    none => _ = @parties.swap_remove(source)
  }
}

// Forgets this person's own incomes and costs, and any that they were named as paying or getting.
pub fn Answers.forget(edit self, id: PersonId) {
  claim every source: Source {
    if source.person == id or (old self).party(source) == id {
      @about(source) == :unasked and @party(source) is none
    } else {
      @about(source) == (old self).about(source) and @party(source) == (old self).party(source)
    }
  }

  @given.retain((source, _) => source.person != id and @parties.get(source) != id)
  @parties.retain((source, party) => source.person != id and party != id)
}

// Only an adult can be named as paying an income, so one from someone younger is unasked again.
// A cost that they get stays as it is.
pub fn Answers.forget_young_payers(edit self, home: Household) {
  claim every source: Source {
    is_young = home.people.any(it => (old self).party(source) == it.id and it.age is :child | :teen)
    if is_young and source.kind is not :rent | :care | :medical {
      @about(source) == :unasked and @party(source) is none
    } else {
      @about(source) == (old self).about(source) and @party(source) == (old self).party(source)
    }
  }

  young = home.people.filter(it => not it.age.is_adult)
  @given.retain((source, _) => {
    source.kind.is_cost or not young.any(it => @parties.get(source) == it.id)
  })

  @parties.retain((source, party) => source.kind.is_cost or not young.any(it => party == it.id))
}

// A saved visit keeps who gets each cost apart from who pays each income. Changing that would make
// storage keep a spare copy of her old answers, and a rollback would lose the names.
pub data SavedAnswers {
  given: Map<Source, Answer> = Map(),
  payees: Map<Source, PersonId> = Map(),
  payers: Map<Source, PersonId> = Map(),
}

pub SavedAnswers is Json

pub Answers is StandIn {
  fn stand_in(self) -> SavedAnswers {
    var saved = SavedAnswers { given: @given }
    for source, party in @parties {
      if source.kind.is_cost { saved.payees[source] = party } else { saved.payers[source] = party }
    }

    saved
  }

  fn from_stand_in(take saved: SavedAnswers) -> Answers? {
    var parties = saved.payees
    for source, payer in saved.payers { parties[source] = payer }
    Answers { given: saved.given, parties }
  }
}
