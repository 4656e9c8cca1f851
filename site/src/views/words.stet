// Phrases that several views share.
import ../rules/person { Person }

pub fn listed(items: [Text]) -> Text {
  last = items.last() else return ""
  if items.size == 1 { last } else { "{items[..items.size - 1].join(", ")} and {last}" }
}

pub fn names(people: [Person]) -> Text {
  listed(people.map(it => if it.is_visitor() { "you" } else { it.name }))
}

pub fn head_count(size: Int) -> Text { size.with_noun("person", "people") }
