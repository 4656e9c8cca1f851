// The page can't tell if the same money is entered twice, so these words are all that prevents it.
import test_tabs { BrowserTab, css }
import ../keeping/frozen { FrozenPages }
import ../rules/answers { Answer, Answers }
import ../rules/household { Details, Household }
import ../rules/person { Relation, visitor_id }
import ../rules/range { Cents, Range }
import ../rules/samples
import ../rules/screening { screen, screen_all }
import ../rules/sources { Source }
import ../visit { Visit }
import ./helpers {
  about_rent, add, alone_earning, begin, check_list, click_all, deny_until, earn, give_exactly,
  give_figure, heading, open_visit, report, standings, with_mia,
}

with test_tabs, FrozenPages = helpers.NoneFrozen {}

// A visit in which all else is None, but for `pay` of her own, so that only `source` is left to
// ask.
fn asking_about(home: Household, source: Source, given: Answer, pay: Cents) -> Visit {
  var replies = Answers {}
  for other in sources.incomes(home) + sources.costs(home) { replies.set(other, :nothing) }
  replies.set(Source { person: visitor_id, kind: :pay }, :exact(pay))
  replies.set(source, given)
  Visit { step: :income, home, said: replies }
}

// What the page says where this is ticked, given roughly, given exactly and changed.
fn words_about(home: Household, source: Source, pay: Cents = 0) -> List<Text> {
  any_amount = Answer.rough(Range.dollars(0, 9999))
  list = open_visit(asking_about(home, source, :unasked, pay))
  rough = open_visit(asking_about(home, source, :something, pay))
  exact = open_visit(asking_about(home, source, any_amount, pay))
  expect heading(rough).starts_with("Roughly") and heading(exact).starts_with("Exactly")
  questions = [list, rough, exact].map(tab => tab.texts(css(".interview")).join(""))
  exact.click(css(".answer", showing: "$0–$9,999"))
  questions + exact.texts(css("dialog"))
}

test "wherever an amount can be given, the page says which money belongs in it" {
  (kind, meaning) = each(
    ("Pay from work", "Wages, tips, or profit from self-employment"),
    (
      "Pension or disability",
      "From the state, an employer or an insurer. A benefit in a child’s name goes under that child alone",
    ),
    ("Unemployment benefit", "Paid while looking for work"),
    ("Child support", "For a child in the home, even if whoever pays it lives here too"),
    (
      "Other income",
      "Regular money such as alimony, interest or rent from property elsewhere. Rent, board or child care from someone listed doesn’t go here",
    ),
    ("Sam", "Money that they hand you for their keep"),
  )
  tab = begin()
  add(tab, "Sam", "Housemate or friend")
  tab.click("Income")
  if kind == "Sam" { tab.click("None of these") }
  expect tab.has_text(css(".rows label", showing: kind), meaning)
  click_all(tab, [kind, "Continue"])
  check_guidance(tab, ".interview", meaning)
  tab.click("$1,500–$2,000 a month")
  while tab.is_visible("None of these") { tab.click("None of these") }
  check_guidance(tab, ".interview", meaning)
  give_figure(tab, "1,700")
  tab.click(css(".answer", showing: "$1,700"))
  check_guidance(tab, "dialog", meaning)
}

fn check_guidance(tab: BrowserTab, inside: Str, meaning: Str) {
  expect tab.has_text(css(inside), meaning) and tab.has_text(css(inside), "before tax")
  expect tab.has_text(css(inside), "If it’s shared, give just this person’s part.")
}

test "the questions tell the visitor not to enter the same money twice" {
  tab = begin()
  add(tab, "Tom", "Housemate or friend")
  click_all(tab, ["Income", "Pay from work", "Child support", "Continue"])
  expect tab.has_text(css(".lead"), "If it’s shared, give just this person’s part.")
  give_exactly(tab, "100")
  expect tab.is_visible(
    "If it’s one person on your list, name them, so that their money isn’t counted twice. Anyone who depends on someone here belongs on that list."
  )
  expect tab.has_text(css(".lead"), "If several people pay, give the total and name nobody, but")
}

const pay_advice = "Leave out rent or child care that’s paid by someone on your list"

// Anyone listed, wherever they live and whatever their age, may pay someone rent or child care.
test "wherever anyone's pay is asked for, she's told to leave out money from her list" {
  set_time_limit(2m)
  family = samples.household_from(each(2..5))
  counted = Set.of(screen_all(family, Answers {}).flat_map(it => it.counted)).keys()
  for pay in counted.filter(it => it.kind == :pay) {
    for shown in words_about(family, pay) {
      expect shown.contains(pay_advice) == (family.people.size > 1)
    }
  }
}

test "she's told not to give the child care that she pays her mother as her mother's pay" {
  tab = with_mia()
  add(tab, "Rosa", "Parent")
  earn(tab, "3,100")
  deny_until(tab, "Does Rosa get any of these?")
  expect tab.has_text(css(".rows label", showing: "Pay from work"), pay_advice)
  click_all(tab, ["Pay from work", "Continue"])
  expect tab.has_text(css(".lead"), pay_advice)
  tab.click("$0–$250 a month")
  deny_until(tab, "Exactly how much is Rosa’s pay?")
  expect tab.has_text(css(".lead"), pay_advice)
  tab.click("Rosa’s pay: $0–$250")
  expect tab.has_text(css("dialog"), pay_advice)
  tab.click("There isn’t any")
  expect standings(tab).has("Warm Home: Likely on $3,100")
}

test "changing child support from none says whose payments to leave out" {
  tab = alone_earning("$500–$1,000")
  tab.click("Your child support: None")
  expect tab.has_text(
    css("dialog"),
    "If several people pay, give the total and name nobody, but leave out any from family at home, anyone who shares your meals, or their dependents.",
  )
}

test "she isn't told to leave out child support from a spouse who lives elsewhere" {
  tab = begin()
  add(tab, "Al", "Spouse", place: "Somewhere else")
  add(tab, "Bo", "Child or stepchild", age: "Under 14")
  tab.click("Income")
  expect not tab.has_text(css(".rows label", showing: "Child support"), "Leave out")
  report(tab, "Child support", "$3,500–$5,000")
  expect tab.texts(css(".board li:has([data-verdict=unlikely]) > p b"))
    == ["Full Pantry", "Steady Roof", "Family Boost"]
}

// Board has one amount for each payer, so only the words can bring in what's paid to a partner.
test "wherever board is asked for, the page names a partner at home, and nobody else" {
  (relation, place, receivers) = each(
    ("Spouse", "With you", "you or Dan"),
    ("Unmarried partner", "With you", "you or Dan"),
    ("Spouse", "Somewhere else", "you"),
    ("Unmarried partner", "Somewhere else", "you"),
    ("Parent", "With you", "you"),
  )
  tab = begin()
  add(tab, "Kit", "Housemate or friend")
  add(tab, "Dan", relation, place: place)
  click_all(tab, ["Income", "None of these"])
  expect heading(tab) == "Does anyone here pay {receivers} rent or board?"
  expect tab.has_text(css(".rows"), "Money that they hand {receivers} for their keep")
  click_all(tab, ["Kit", "Continue"])
  check_receivers(tab, ".interview", receivers)
  tab.click("$1,500–$2,000 a month")
  while tab.is_visible("None of these") { tab.click("None of these") }
  check_receivers(tab, ".interview", receivers)
  give_figure(tab, "1,700")
  tab.click(css(".answer", showing: "$1,700"))
  check_receivers(tab, "dialog", receivers)
}

fn check_receivers(tab: BrowserTab, inside: Str, receivers: Str) {
  is_couple = receivers != "you"
  expect tab.has_text(css("{inside} h1, {inside} h2"), "Dan") == is_couple
  expect tab.has_text(css(inside), "Money that they hand {receivers} for their keep.")

  // If she were told to give just a part, she might leave out his.
  expect tab.has_text(css(inside), "Add up all that Kit pays the two of you.") == is_couple
  expect tab.has_text(css(inside), "give just this person’s part") != is_couple
}

const all_she_pays =
  "All that you pay for rent or the mortgage, including what others at home hand you toward it"

test "her partner is asked for all the rent that he pays, and her mother for just a share" {
  tab = begin()
  add(tab, "Dan", "Unmarried partner")
  add(tab, "Rosa", "Parent")
  earn(tab, "3,000")
  deny_until(tab, about_rent)
  expect tab.texts(css(".rows b")) == ["You", "Dan", "Rosa"]
  expect tab.texts(css(".rows small")) == [
    all_she_pays,
    "All that Dan pays for rent or the mortgage, including what others at home hand them toward it",
    "Just this person’s own share of the rent or mortgage",
  ]
}

test "the rent that a housemate hands her comes off with her own" {
  tab = begin()
  add(tab, "Tom", "Housemate or friend")
  click_all(tab, ["Meals", "Tom shares your meals"])
  earn(tab, "1,500")
  report(tab, "Tom", "400")
  report(tab, "Pay from work", "1,000")
  check_list(tab, about_rent, "You, Tom", "Full Pantry and Steady Roof")
  expect tab.texts(css(".rows small"))
    == [all_she_pays, "Just this person’s own share of the rent or mortgage"]
  click_all(tab, ["You", "Tom", "Continue"])
  expect tab.has_text(css(".lead"), all_she_pays)
  give_exactly(tab, "1,100")
  expect standings(tab).has("Full Pantry: Likely on $2,100")
  expect tab.is_visible("Tom’s rent: Amount skipped")

  click_all(tab, ["Meals", "Tom shares your meals", "Income"])
  expect standings(tab).has("Full Pantry: Likely on $1,500")
  expect tab.texts(css(".board [data-program=pantry] .limit")) == ["$1,680"]
}

// Tom hands $300 of rent to her or her partner, who pays the landlord $750. She does just what
// the page says, and $150 of the $750 should then be over Full Pantry's floor.
test "all the rent comes off, and just once, whoever in the couple it passes through" {
  set_time_limit(2m)
  (relation, is_hers) =
    each((Relation.spouse, true), (Relation.spouse, false), (Relation.partner, false))
  var family = Household()
  dan = family.add(Details { name: "Dan", relation })
  tom = family.add(Details { name: "Tom", relation: :relative })
  tenant = if is_hers { visitor_id } else { dan }
  (lease, share) = (Source { person: tenant, kind: :rent }, Source { person: tom, kind: :rent })
  pay = 286_100  // This is a dollar over the limit.
  (to_tenant, to_tom) = (words_about(family, lease, pay: pay), words_about(family, share, pay: pay))
  asks_for_all = to_tenant.all(it => it.contains("including what others at home hand"))
  expect to_tom.all(it => it.contains("own share") and not it.contains("including"))

  var answered = asking_about(family, share, :exact(30_000), pay)
  answered.said.set(lease, :exact(if asks_for_all { 75_000 } else { 45_000 }))
  answered.said.set_party(share, tenant)
  expect screen(:pantry, family, answered.said).taken_off(:rent) == Range.exactly(15_000)

  // It would come off twice if she didn't say who gets his share.
  expect to_tom[1..].all(it => it.contains("name them, so that it doesn’t come off twice"))
}
