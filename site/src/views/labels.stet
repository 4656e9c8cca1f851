// The names under the people in the picture, and how much room they need, in the picture's units.
import unicode
import unicode/wrapping
import ../rules/household { Household, key_of }
import ../rules/person { Person }

const line_width = 90.0

pub fn lines(home: Household, someone: Person) -> List<Text> {
  wrapping.at_spaces(label(home, someone), line_width, word => F64(width(word)))
}

// A long name makes the whole picture smaller, so it's cut short unless it could then be another's.
fn label(home: Household, someone: Person) -> Text {
  short = short_name(someone.name)
  is_ambiguous = home.people.any(other => {
    other.id != someone.id
      and (key_of(short) == key_of(short_name(other.name)) or key_of(short) == key_of(other.name))
  })

  if is_ambiguous { someone.name } else { short }
}

// People whose names can be told apart have labels that can be too.
pub proof fn labels_differ(home: Household, one: Person, other: Person) {
  require home.people.has(one) and home.people.has(other)
  require key_of(one.name) != key_of(other.name)

  claim key_of(label(home, one)) != key_of(label(home, other))
}

fn short_name(name: Str) -> Text {
  if name.char_count() <= 8 { return name }
  var start = ""
  for letter in name.chars {
    if start.char_count() < 6 { start.push_char(letter) }
  }

  "{start.trim()}…"
}

expect short_name("Ángela") == "Ángela" and short_name("Ángela María") == "Ángela…"

// The font is the device's, so this allows for a very wide one: DejaVu Sans Bold, at 14 units.
pub fn width(text: Str) -> Int {
  var total = 0
  for letter in unicode.nfd(text).chars {
    if unicode.char_width(letter) > 0 { total += letter_width(letter) }
  }

  total
}

table letter_width(letter: Char) -> Int {
  ' ' or 'i' or 'j' or 'l' => 5
  'f' or 'r' or 't'        => 7
  'm' or 'w' or 'M' or '…' => 15
  'W'                      => 16
  'a'..='z' or '0'..='9'   => 10
  'A'..='Z'                => 12
  else                     => 20
}
