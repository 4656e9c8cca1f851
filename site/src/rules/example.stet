// A made-up visitor, whose six programs draw six different households.
import ./household { Details, Household }
import ./person { visitor_id }

pub const family = describe_family() catch _ { panic("the example breaks a household's rules") }

fn describe_family() -> Household {
  var home = Household()
  home.add(Details { name: "Lily", relation: :child, age: :child })
  home.add(Details { name: "Marco", relation: :child, age: :teen })
  home.add(Details { name: "Rosa", relation: :parent, age: :senior })
  brother = home.add(Details { name: "Theo", relation: :relative })
  home.add(Details { name: "Sam", relation: :unrelated })
  student = home.add(Details { name: "Nina", relation: :child, lives_here: false })
  home.set_shares_meals(brother, false)
  home.set_supporter(student, visitor_id)
  home
}
