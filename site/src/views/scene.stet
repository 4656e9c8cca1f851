// Where everything stands in the picture of a home, in the picture's own units.
import ../rules/household { Household }
import ../rules/person { Age, Person }

pub const ground = 196
pub const spacing = 62

const least_width = 440
const least_rooms = 3
const wall_margin = 16
const yard = 28

pub data Figure { person: Person, x: Int }
pub data Span { left: Int, right: Int }

// Those who share meals stand together at the table, and those who live elsewhere stand outside.
pub data Scene { width: Int, house: Span, table: Span, outside: Span?, figures: List<Figure> }

pub fn Span.middle(self) -> Int { (@left + @right) / 2 }

pub table height(age: Age) -> Int {
  :child  => 62
  :teen   => 76
  :adult  => 86
  :senior => 82
}

pub fn Figure.top(self) -> Int { ground - height(@person.age) }

pub fn arrange(home: Household) -> Scene {
  diners = home.people.filter(it => it.is_at_table())
  indoors = diners + home.people.filter(it => it.lives_here and not it.is_at_table())
  away = home.people.filter(it => not it.lives_here)
  house_width = max(indoors.size, least_rooms) * spacing + 2 * wall_margin
  used = house_width + 2 * yard + away.size * spacing
  width = max(used, least_width)
  left = (width - used) / 2 + yard
  house = Span { left, right: left + house_width }
  first = house.middle() - indoors.size * spacing / 2
  gate = house.right + yard - 6
  Scene {
    width,
    house,
    table: Span { left: first + 4, right: first + diners.size * spacing - 4 },
    outside: if away.is_empty() {
      none
    } else {
      Span { left: gate, right: gate + away.size * spacing }
    },
    figures: line_up(indoors, first) + line_up(away, gate),
  }
}

fn line_up(people: [Person], left: Int) -> List<Figure> {
  List.filled_by(people.size, i => Figure {
    person: people[i],
    x: left + i * spacing + spacing / 2,
  })
}

pub fn Scene.supporter_of(self, figure: Figure) -> Figure? {
  @figures.first_where(other => figure.person.depends_on == other.person.id)
}

// A longer name would run into its neighbor's.
pub fn short_name(name: Str) -> Text {
  if name.char_count() <= 8 { return name }
  var start = ""
  for letter in name.chars {
    if start.char_count() < 6 { start.push_char(letter) }
  }

  "{start.trim()}…"
}

expect short_name("Ángela") == "Ángela" and short_name("Ángela María") == "Ángela…"
