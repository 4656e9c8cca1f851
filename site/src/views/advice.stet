// What she's told about which money goes in each amount. The page can't tell if the same money is
// entered twice, or not at all, so these words are all that prevents it.
import ../rules/household { Household }
import ../rules/person { PersonId, visitor_id }
import ../rules/sources { Kind, Source }
import ./words

// This goes under a line of a list, so it has no full stop.
pub fn what_belongs(home: Household, source: Source) -> Text {
  match source.kind {
    :pay => what_pay_is(home)
    :pension => "From the state, an employer or an insurer. A benefit in a child’s name goes under that child alone"
    :unemployment => "Paid while looking for work"
    :support => "For a child in the home, even if whoever pays it lives here too"
    :other => "Regular money such as alimony, interest or rent from property elsewhere. Rent, board or child care from someone listed doesn’t go here"
    :board => "Money that they hand {words.board_receivers(home)} for their keep"
    :rent => what_rent_is(home, source.person)
    :care => "What’s paid for someone to look after this child. If one bill covers several children, give just this child’s part"
    :medical => "This person’s bills that insurance doesn’t cover"
  }
}

// Rent or child care from someone listed comes out of an income that a program may count already.
fn what_pay_is(home: Household) -> Text {
  earnings = "Wages, tips, or profit from self-employment"
  if home.others().is_empty() { return earnings }
  "{earnings}. Leave out rent or child care that’s paid by someone on your list"
}

// A share that's handed to a counted person doesn't come off, so she and her partner give it as
// part of their own.
fn what_rent_is(home: Household, tenant: PersonId) -> Text {
  if tenant == visitor_id {
    "All that you pay for rent or the mortgage, including what others at home hand you toward it"
  } else if tenant == home.partner_at_home()?.id {
    "All that {home.name_of(tenant)} pays for rent or the mortgage, including what others at home hand them toward it"
  } else {
    "Just this person’s own share of the rent or mortgage"
  }
}

// This goes wherever an amount is given or changed.
pub fn how_to_give(home: Household, source: Source) -> Text {
  belongs = what_belongs(home, source)
  if source.kind.is_cost { return "{belongs}. Give the usual amount." }
  usual = "{belongs}. Give the usual amount, before tax. {whose_part(home, source)}"
  if not source.kind.may_name_party { return usual }
  "{usual} If several people pay, give the total and name nobody, but leave out any from {payers_to_leave_out(source.kind)}."
}

// Each person has an income of their own, but board has just one amount for each lodger.
fn whose_part(home: Household, source: Source) -> Text {
  if source.kind == :board and home.partner_at_home() is not none {
    "Add up all that {home.name_of(source.person)} pays the two of you."
  } else {
    "If it’s shared, give just this person’s part."
  }
}

// With no payer named, every program that counts this kind adds all of it. So the total can't have
// any from someone whose own money one of them may count.
table payers_to_leave_out(kind: Kind) -> Str {
  :support => "family at home, anyone who shares your meals, or their dependents"
  else     => "people on your list"
}

// The last two go under the field in which she names who pays an income or gets a cost.
pub table why_name_party(kind: Kind) -> Str? {
  :support or :other => "If it’s one person on your list, name them, so that their money isn’t counted twice. Anyone who depends on someone here belongs on that list."
  :rent              => "If this share is handed to someone on your list, name them, so that it doesn’t come off twice."
  else               => none
}

pub fn keep_out_of_pay(home: Household, payee: PersonId?) -> Text {
  person = payee else return "If it’s someone on your list, leave this money out of their pay."
  pay = words.source_name(home, Source { person, kind: :pay })
  "Leave this money out of {pay}. If you’ve already put it in, change that in Your answers."
}
