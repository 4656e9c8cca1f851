// Phrases that several views share.
import ../rules/answers { Answer }
import ../rules/household { Household }
import ../rules/money
import ../rules/person { Person, PersonId, visitor_id }
import ../rules/screening { Screening }
import ../rules/sources { Kind, Source }

pub fn listed(items: [Text]) -> Text {
  last = items.last() else return ""
  if items.size == 1 { last } else { "{items[..items.size - 1].join(", ")} and {last}" }
}

pub fn names(people: [Person]) -> Text {
  listed(people.map(it => if it.is_visitor() { "you" } else { it.name }))
}

pub fn head_count(size: Int) -> Text { size.with_noun("person", "people") }

pub table noun(kind: Kind) -> Str {
  :pay          => "pay"
  :pension      => "pension or disability pay"
  :unemployment => "unemployment benefit"
  :support      => "child support"
  :other        => "other income"
  :board        => "rent or board"
  :rent         => "rent"
  :care         => "child care"
  :medical      => "medical bills"
}

// Whom board may be paid to.
pub fn board_receivers(home: Household) -> Text {
  if home.partner_at_home() is some(partner) { "you or {partner.name}" } else { "you" }
}

pub fn hint(home: Household, source: Source) -> Text {
  match source.kind {
    :pay if home.others().is_empty() => "Wages, tips, or profit from self-employment"
    :pay => "Wages, tips, or profit from self-employment. Leave out rent or child care that’s paid by someone on your list"
    :pension => "From the state, an employer or an insurer. A benefit in a child’s name goes under that child alone"
    :unemployment => "Paid while looking for work"
    :support => "For a child in the home, even if whoever pays it lives here too"
    :other => "Regular money such as alimony, interest or rent from property elsewhere. Rent, board or child care from someone listed doesn’t go here"
    :board => "Money that they hand {board_receivers(home)} for their keep"
    :rent if source.person == visitor_id =>
      "All that you pay for rent or the mortgage, including what others at home hand you toward it"
    :rent if source.person == home.partner_at_home()?.id => "All that {home.name_of(source.person)} pays for rent or the mortgage, including what others at home hand them toward it"
    :rent => "Just this person’s own share of the rent or mortgage"
    :care => "What’s paid for someone to look after this child. If one bill covers several children, give just this child’s part"
    :medical => "This person’s bills that insurance doesn’t cover"
  }
}

// This goes wherever an amount is given, since the page can't tell if money is entered twice.
pub fn guidance(home: Household, source: Source) -> Text {
  if source.kind.is_cost { return "{hint(home, source)}. Give the usual amount." }
  share: Text = if source.kind == :board and home.partner_at_home() is not none {
    "Add up all that {home.name_of(source.person)} pays the two of you."
  } else {
    "If it’s shared, give just this person’s part."
  }

  usual = "{hint(home, source)}. Give the usual amount, before tax. {share}"
  if not source.kind.may_name_party { return usual }
  "{usual} If several people pay, give the total and name nobody, but leave out any from {counted_payers(source.kind)}."
}

// With no payer named, every program that counts this kind adds all of it. So the total can't have
// any from someone whose own money one of them may count.
table counted_payers(kind: Kind) -> Str {
  :support => "family at home, anyone who shares your meals, or their dependents"
  else     => "people on your list"
}

fn board_from(home: Household, lodger: PersonId) -> Text {
  from = "from {home.name_of(lodger)}"
  if home.partner_at_home() is none { from } else { "{from} to {board_receivers(home)}" }
}

// Names an income or a cost in the middle of a sentence, as in "your pay" or "Rosa’s pay".
pub fn source_name(home: Household, source: Source) -> Text {
  if source.kind == :board {
    return "the {noun(source.kind)} {board_from(home, source.person)}"
  }

  name = home.name_of(source.person)
  "{if source.person == visitor_id { "your" } else { "{name}’s" }} {noun(source.kind)}"
}

pub fn how_much(home: Household, source: Source) -> Text {
  "how much {if source.kind == :medical { "are" } else { "is" }} {source_name(home, source)}"
}

// Names an income or a cost at the start of a line.
pub fn source_title(home: Household, source: Source) -> Text {
  if source.kind == :board {
    return "{source.kind.label} {board_from(home, source.person)}"
  }

  if source.person == visitor_id { "Your {noun(source.kind)}" } else { source_name(home, source) }
}

pub fn answer_text(answer: Answer, is_needed: Bool) -> Text {
  match answer {
    :unasked => if is_needed { "Not asked yet" } else { "Skipped" }
    :something => if is_needed { "Amount not asked yet" } else { "Amount skipped" }
    :nothing => "None"
    :unknown => "Not known"
    :rough(_) | :only_rough(_) | :exact(_) => money.show_range(answer.possible())
  }
}

// This follows any amount, and is empty unless she has named who gets it or who pays it.
pub fn party(home: Household, source: Source, named: PersonId?) -> Text {
  id = named else return ""
  name: Text = if id == visitor_id { "you" } else { home.name_of(id) }
  if source.kind.is_cost { ", paid to {name}" } else { ", from {name}" }
}

pub fn titles(screenings: [Screening]) -> Text { listed(screenings.map(it => it.program.title)) }

pub fn first_few(items: [Text]) -> Text {
  if items.size <= 4 { listed(items) } else { "{items[..3].join(", ")} and {items.size - 3} more" }
}
