import ./example
import ./household { Details }

test "a young child has only a benefit, and no board comes from a partner or from far away" {
  var home = Household()
  child = home.add(Details { name: "Al", relation: :child, age: :child })
  home.add(Details { name: "Bo", relation: :partner })
  home.add(Details { name: "Cy", relation: :parent, lives_here: false })
  expect incomes(home).size == 16
  expect incomes(home).filter(it => it.person == child).map(it => it.kind) == [:pension]
  expect incomes(home).all(source => source.kind != :board)
}

test "someone aged 14 to 17 may have pay or a pension, and only an adult pays board" {
  var home = Household()
  al = home.add(Details { name: "Al", relation: :unrelated, age: :teen })
  expect incomes(home).filter(it => it.person == al).map(it => it.kind) == [:pay, :pension]
  home.correct(al, Details { name: "Al", relation: :unrelated })
  expect incomes(home).filter(it => it.person == al).map(it => it.kind)
    == [:pay, :pension, :unemployment, :support, :other, :board]
}

fn who_may_have(kind: Kind) -> List<Text> {
  costs(example.family).filter(it => it.kind == kind).map(it => example.family.name_of(it.person))
}

test "rent is for adults at home, child care for the under 14s, and medical bills for anyone" {
  expect who_may_have(:rent) == ["You", "Rosa", "Theo", "Sam"]
  expect who_may_have(:care) == ["Lily"]
  expect who_may_have(:medical) == ["You", "Lily", "Marco", "Rosa", "Theo", "Sam", "Nina"]
}
