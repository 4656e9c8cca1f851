// A made-up visitor, whose six programs draw six different households.
import ./answers { Answer, Answers }
import ./household { Details, Household }
import ./person { PersonId, visitor_id }
import ./range { Range }
import ./sources { Kind, Source }

pub const family = describe_family() catch _ { panic("the example breaks a household's rules") }

fn describe_family() -> Household {
  var home = Household()
  home.add(Details { name: "Lily", relation: :child, age: :child })
  home.add(Details { name: "Marco", relation: :child, age: :teen })
  home.add(Details { name: "Rosa", relation: :parent, age: :senior })
  brother = home.add(Details { name: "Theo", relation: :relative })
  home.add(Details { name: "Sam", relation: :unrelated })
  student = home.add(Details { name: "Nina", relation: :child, lives_here: false })
  home.set_shares_meals(brother, false)
  home.set_supporter(student, visitor_id)
  home
}

// Sam's own income is never asked about, since Theo's pay settles the one program that counts it.
table reply(name: Str, kind: Kind) -> Answer {
  "You"   | :pay     => :exact(118_000)
  "You"   | :support => :only_rough(Range.dollars(250, 500))
  "Marco" | :pay     => :rough(Range.dollars(0, 250))
  "Rosa"  | :pension => :exact(109_000)
  "Rosa"  | :board   => :exact(10_000)
  "Theo"  | :pay     => :rough(Range.dollars(3500, 5000))
  "Sam"   | :board   => :exact(30_000)
  "Sam"   | _        => :unasked
  "Nina"  | :pay     => :rough(Range.dollars(250, 500))
  "Nina"  | :support => :unasked
  _       | _        => :nothing
}

pub fn replies() -> Answers {
  var said = Answers {
    given: Map.of(sources.incomes(family), it => (it, reply(family.name_of(it.person), it.kind))),
  }

  // The other costs are skipped, since Family Boost alone is undecided.
  care = Source { person: id_of("Lily"), kind: :care }
  said.set(care, :exact(10_000))
  said.set_party(care, id_of("Rosa"))
  said
}

pub fn id_of(name: Str) -> PersonId {
  family.people.first_where(it => it.name == name)?.id
    else panic("the example has nobody of that name")
}
