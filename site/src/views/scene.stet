// Where everything stands in the picture of a home, in the picture's own units.
import ../rules/household { Household }
import ../rules/person { Age, Person }
import ./labels

pub const ground = 196
pub const line_height = 16

const spacing = 62
const label_margin = 3
const least_width = 440
const least_rooms = 3
const wall_margin = 16
const yard = 28

// Each figure has a strip of the picture to itself, which is wide enough for the lines of its
// label.
pub data Figure { person: Person, label: List<Text>, width: Int, x: Int = 0 }
pub data Span { left: Int, right: Int }

// Those who share meals stand together at the table, and those who live elsewhere stand outside.
pub data Scene {
  width: Int,
  height: Int,
  house: Span,
  table: Span,
  outside: Span?,
  figures: List<Figure>,
}

pub fn Span.middle(self) -> Int { (@left + @right) / 2 }

pub table height(age: Age) -> Int {
  :child  => 62
  :teen   => 76
  :adult  => 86
  :senior => 82
}

pub fn Figure.top(self) -> Int { ground - height(@person.age) }

pub fn Figure.bottom(self) -> Int { ground + 12 + @label.size * line_height }

pub fn arrange(home: Household) -> Scene {
  everyone = home.people.map(someone => measure(home, someone))
  diners = everyone.filter(it => it.person.is_at_table())
  indoors = diners + everyone.filter(it => it.person.lives_here and not it.person.is_at_table())
  away = everyone.filter(it => not it.person.lives_here)
  house_width = max(row_width(indoors), least_rooms * spacing) + 2 * wall_margin
  used = house_width + 2 * yard + row_width(away)
  width = max(used, least_width)
  left = (width - used) / 2 + yard
  house = Span { left, right: left + house_width }
  first = house.middle() - row_width(indoors) / 2
  gate = house.right + yard - 6
  Scene {
    width,
    height: (everyone.map(it => it.bottom()).max() else panic("the visitor is always listed")) + 2,
    house,
    table: Span { left: first + 4, right: first + row_width(diners) - 4 },
    outside: if away.is_empty() {
      none
    } else {
      Span { left: gate, right: gate + row_width(away) }
    },
    figures: line_up(indoors, first) + line_up(away, gate),
  }
}

fn measure(home: Household, someone: Person) -> Figure {
  label = labels.lines(home, someone)
  var width = spacing
  for line in label { width = max(width, labels.width(line) + 2 * label_margin) }
  Figure { person: someone, label, width }
}

fn row_width(row: [Figure]) -> Int { row.sum(it => it.width) }

fn line_up(row: [Figure], left: Int) -> List<Figure> {
  List.filled_by(row.size, i => Figure {
    ..row[i],
    x: left + row_width(row[..i]) + row[i].width / 2,
  })
}

pub fn Scene.supporter_of(self, figure: Figure) -> Figure? {
  @figures.first_where(other => figure.person.depends_on == other.person.id)
}
