// One program's sum, from the income to what's left after costs, for one choice of amounts.
import ./costs
import ./programs { Program }
import ./range { Cents }
import ./sources { Kind, Source }

// An amount that's none is without bound, as the top of "$5,000 or more" is.
pub type Amount = Cents?

// `rent`, `care` and `medical` are as much of those as the program allows.
pub data Tally { income: Amount, pay: Amount, rent: Cents, care: Cents, medical: Cents }

pub fn work_out(
  program: Program,
  counted: [Source],
  allowed: [Source],
  amount: pure fn(Source) -> Amount,
) -> Tally {
  claim is_as_published(result, program, counted, allowed, amount)

  (care_cap, medical_cap) = (costs.cap(program, :care), costs.cap(program, :medical))
  Tally {
    income: total(counted, amount),
    pay: total(of_kind(counted, :pay), amount),
    rent: rent_off(program, total(of_kind(allowed, :rent), amount)),
    care: capped_total(of_kind(allowed, :care), amount, care_cap),
    medical: capped_total(of_kind(allowed, :medical), amount, medical_cap),
  }
}

pub fn of_kind(sources: [Source], kind: Kind) -> List<Source> {
  sources.filter(it => it.kind == kind)
}

fn total(sources: [Source], amount: pure fn(Source) -> Amount) -> Amount {
  claim result == sum_of(sources, amount)

  if sources.any(it => amount(it) is none) { return none }
  sum: Int = sources.sum(it => amount(it) else 0)
  sum
}

fn capped_total(sources: [Source], amount: pure fn(Source) -> Amount, cap: Cents) -> Cents {
  claim result == each_up_to(sources, amount, cap)

  sources.sum(it => at_most(amount(it), cap))
}

pub fn at_most(amount: Amount, cap: Cents) -> Cents { min(amount else cap, cap) }

fn rent_off(program: Program, shares: Amount) -> Cents {
  cap = costs.cap(program, :rent)
  rent = shares else return cap
  min(max(rent - costs.rent_floor(program), 0), cap)
}

pub fn Tally.off(self, kind: Kind) -> Cents {
  match kind {
    :rent => @rent
    :care => at_most(@pay, @care)
    :medical => @medical
    :pay | :pension | :unemployment | :support | :other | :board => 0
  }
}

pub fn Tally.all_off(self) -> Cents { @off(:rent) + @off(:care) + @off(:medical) }

pub fn Tally.after_costs(self) -> Amount {
  claim result == what_is_left(@income, @rent + up_to(@pay, @care) + @medical)

  before = try @income
  max(before - @all_off(), 0)
}

pub fn Tally.is_within(self, limit: Int) -> Bool { @after_costs() is some(left) and left <= limit }

// These say what README.md does. The code is checked against them, so they share none of it.

pub spec fn is_as_published(
  tally: Tally,
  program: Program,
  counted: [Source],
  allowed: [Source],
  amount: pure fn(Source) -> Amount,
) -> Bool {
  tally.income == sum_of(counted, amount)
    and tally.pay == sum_of(only(counted, :pay), amount)
    and tally.rent == published_rent(program, sum_of(only(allowed, :rent), amount))
    and tally.care == each_up_to(only(allowed, :care), amount, published_cap(program, :care))
    and tally.medical
      == each_up_to(only(allowed, :medical), amount, published_cap(program, :medical))
}

pub spec fn published_after_costs(
  program: Program,
  counted: [Source],
  allowed: [Source],
  amount: pure fn(Source) -> Amount,
) -> Int? {
  pay = sum_of(only(counted, :pay), amount)
  rent = published_rent(program, sum_of(only(allowed, :rent), amount))
  care = each_up_to(only(allowed, :care), amount, published_cap(program, :care))
  medical = each_up_to(only(allowed, :medical), amount, published_cap(program, :medical))
  what_is_left(sum_of(counted, amount), rent + up_to(pay, care) + medical)
}

pub spec fn published_rent(program: Program, shares: Int?) -> Int {
  match program {
    :pantry => up_to(what_is_left(shares, 600 * 100), 400 * 100)
    :roof => up_to(what_is_left(shares, 500 * 100), 700 * 100)
    else => 0
  }
}

pub spec fn published_cap(program: Program, kind: Kind) -> Int {
  100 * match (program, kind) {
    (:pantry | :roof, :care) => 300
    (:boost, :care) => 400
    (:pantry | :warmth, :medical) => 200
    (:clinic, :medical) => 250
    else => 0
  }
}

pub spec fn only(sources: [Source], kind: Kind) -> [Source] {
  sources.filter(it => it.kind == kind)
}

pub spec fn sum_of(sources: [Source], amount: pure fn(Source) -> Amount) -> Int? {
  if sources.any(it => amount(it) is none) { none } else { sources.sum(it => amount(it) else 0) }
}

pub spec fn each_up_to(sources: [Source], amount: pure fn(Source) -> Amount, cap: Int) -> Int {
  sources.sum(it => up_to(amount(it), cap))
}

pub spec fn up_to(amount: Int?, cap: Int) -> Int {
  if amount is some(figure) and figure < cap { figure } else { cap }
}

pub spec fn what_is_left(amount: Int?, off: Int) -> Int? {
  if amount is some(figure) { max(figure - off, 0) } else { none }
}

pub spec fn is_at_most(one: Int?, other: Int?) -> Bool {
  other is none or (one is some(amount) and amount <= (other else 0))
}
