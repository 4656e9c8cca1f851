// The dollars that are left of these, each of which is a different person's.
fn left_of(program: Program, dollars: [(Kind, u32?)]) -> Int? {
  sources = List.filled_by(dollars.size, at => Source { person: at, kind: dollars[at].0 })
  (counted, allowed) =
    (sources.filter(it => not it.kind.is_cost), sources.filter(it => it.kind.is_cost))
  tally = work_out(
    program,
    counted,
    allowed,
    it => dollars[it.person].1.map(sum => Cents(Int(sum) * 100)),
  )
  tally.after_costs().map(cents => cents / 100)
}

test "the shares of rent are added up before the floor and the cap" {
  expect left_of(:pantry, [(:pay, 2000), (:rent, 600)]) == 2000
  expect left_of(:pantry, [(:pay, 2000), (:rent, 400), (:rent, 300)]) == 1900
  expect left_of(:pantry, [(:pay, 2000), (:rent, 900), (:rent, 900)]) == 1600
  expect left_of(:roof, [(:pay, 2000), (:rent, 400), (:rent, 300)]) == 1800
  expect left_of(:roof, [(:pay, 2000), (:rent, 900), (:rent, 900)]) == 1300
}

test "child care and medical bills are capped for each person" {
  expect left_of(:pantry, [(:pay, 2000), (:care, 500), (:care, 50)]) == 1650
  expect left_of(:boost, [(:pay, 2000), (:care, 500), (:care, 50)]) == 1550
  expect left_of(:warmth, [(:pension, 2000), (:medical, 500), (:medical, 50)]) == 1750
  expect left_of(:clinic, [(:pension, 2000), (:medical, 500), (:medical, 50)]) == 1700
}

test "child care, all together, takes off no more than all of the pay" {
  expect left_of(:roof, [(:pay, 100), (:pay, 250), (:pension, 900), (:care, 300), (:care, 300)])
    == 900
  expect left_of(:roof, [(:pension, 900), (:care, 300)]) == 900
}

test "what's left is never below zero" { expect left_of(:roof, [(:pay, 300), (:rent, 1200)]) == 0 }

test "a cost without bound takes off the cap, and an income without bound stays so" {
  expect left_of(:pantry, [(:pay, 2000), (:rent, none), (:care, none), (:medical, none)]) == 1100
  expect left_of(:pantry, [(:pay, none), (:rent, none)]) is none
}
