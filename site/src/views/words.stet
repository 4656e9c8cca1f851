// Names and phrases that several views share. What she's told to enter is in advice.stet.
import ../rules/answers { Answer }
import ../rules/household { Household }
import ../rules/money
import ../rules/person { Person, PersonId, visitor_id }
import ../rules/screening { Screening }
import ../rules/sources { Kind, Source }

pub fn listed(items: [Text]) -> Text {
  last = items.last() else return ""
  if items.size == 1 { last } else { "{items[..items.size - 1].join(", ")} and {last}" }
}

pub fn names(people: [Person]) -> Text {
  listed(people.map(it => if it.is_visitor() { "you" } else { it.name }))
}

pub fn head_count(size: Int) -> Text { size.with_noun("person", "people") }

pub table noun(kind: Kind) -> Str {
  :pay          => "pay"
  :pension      => "pension or disability pay"
  :unemployment => "unemployment benefit"
  :support      => "child support"
  :other        => "other income"
  :board        => "rent or board"
  :rent         => "rent"
  :care         => "child care"
  :medical      => "medical bills"
}

pub fn short_label(kind: Kind) -> Str {
  if kind == :board { "Board" } else { kind.label }
}

// Whom board may be paid to.
pub fn board_receivers(home: Household) -> Text {
  if home.partner_at_home() is some(partner) { "you or {partner.name}" } else { "you" }
}

fn board_from(home: Household, lodger: PersonId) -> Text {
  from = "from {home.name_of(lodger)}"
  if home.partner_at_home() is none { from } else { "{from} to {board_receivers(home)}" }
}

// Names an income or a cost in the middle of a sentence, as in "your pay" or "Rosa’s pay".
pub fn source_name(home: Household, source: Source) -> Text {
  if source.kind == :board {
    return "the {noun(source.kind)} {board_from(home, source.person)}"
  }

  name = home.name_of(source.person)
  "{if source.person == visitor_id { "your" } else { "{name}’s" }} {noun(source.kind)}"
}

pub fn how_much(home: Household, source: Source) -> Text {
  "how much {if source.kind == :medical { "are" } else { "is" }} {source_name(home, source)}"
}

// Names an income or a cost at the start of a line.
pub fn source_title(home: Household, source: Source) -> Text {
  if source.kind == :board {
    return "{source.kind.label} {board_from(home, source.person)}"
  }

  if source.person == visitor_id { "Your {noun(source.kind)}" } else { source_name(home, source) }
}

pub fn answer_text(answer: Answer, is_needed: Bool) -> Text {
  match answer {
    :unasked => if is_needed { "Not asked yet" } else { "Skipped" }
    :something => if is_needed { "Amount not asked yet" } else { "Amount skipped" }
    :nothing => "None"
    :unknown => "Not known"
    :rough(_) | :only_rough(_) | :exact(_) => money.show_range(answer.possible())
  }
}

// This follows any amount, and is empty unless she has named who gets it or who pays it.
pub fn party(home: Household, source: Source, named: PersonId?) -> Text {
  id = named else return ""
  name: Text = if id == visitor_id { "you" } else { home.name_of(id) }
  if source.kind.is_cost { ", paid to {name}" } else { ", from {name}" }
}

pub fn titles(screenings: [Screening]) -> Text { listed(screenings.map(it => it.program.title)) }

pub fn first_few(items: [Text]) -> Text {
  if items.size <= 4 { listed(items) } else { "{items[..3].join(", ")} and {items.size - 3} more" }
}
