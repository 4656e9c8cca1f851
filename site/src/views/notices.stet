// All of the page's notices. A change can reach things that are on another step or scrolled out of
// sight, so a notice says what it did there. Each `after_` function is called once its change has
// been made, and compares the visit with how it was before.
import widgets/toasts
import ../rules/person { Person, PersonId, visitor_id }
import ../rules/range { Verdict }
import ../rules/screening { Screening }
import ../rules/sources { Kind }
import ../visit { Visit }
import ./words

const reading_time = 10s

pub fn after_adding(before: Visit) { remind_about_board(before) }

pub fn after_correcting(someone: Person, before: Visit) {
  corrected = visit.home.find(someone.id) else panic("a correction removes nobody")
  paid = incomes_paid_by(someone.id, before)
  if incomes_paid_by(someone.id, visit.current) != paid {
    nouns = words.listed(paid.map(kind => words.noun(kind)))
    warn("{corrected.name} is under 18, so we’ve erased what you said about {nouns} from them.")
  }

  changes = changed_guesses(someone, corrected)
  if not changes.is_empty() {
    tell_of_new_guess("{corrected.name} {words.listed(changes)}")
  }

  remind_about_board(before)
}

pub fn after_removing(someone: Person, before: Visit) {
  dependents = before.home.people.filter(it => it.depends_on == someone.id).map(it => it.id)
  changes = new_supporters(dependents)
  if not changes.is_empty() { tell_of_new_guess(changes.join(", and ")) }
  remind_about_board(before)
}

pub fn after_changing_answer(before: [Screening]) {
  moved = visit.screenings.filter(now => {
    before.any(it => it.program == now.program and it.verdict != now.verdict)
  })

  news = Verdict.all.filter_map(verdict => describe_move(moved, verdict))
  toasts.show(
    if moved.is_empty() { "Saved. No program’s result has changed." } else { news.join(" ") }
  )
}

// A toast can only be taken away early by its own button.
pub fn dismiss_all() {
  buttons = ".toast button"
  for at in reverse 0..Window.find(buttons, "").size { Window.click_match(buttons, at) }
}

fn warn(text: Str) { toasts.show(text, kind: :warning, duration: reading_time) }

fn tell_of_new_guess(change: Str) {
  toasts.show("We’ve guessed again: {change}.", duration: reading_time)
}

// An answer about board covers whoever was her partner at home when she gave it.
fn remind_about_board(before: Visit) {
  if visit.home.partner_at_home()?.id == before.home.partner_at_home()?.id { return }
  board = sources.incomes(visit.home).filter(it => it.kind == :board)
  if not board.any(it => visit.said.about(it).is_measured()) { return }
  receivers = words.board_receivers(visit.home)
  warn(
    "Rent or board now means what’s paid to {receivers}. Check it in Your answers, under Income."
  )
}

fn incomes_paid_by(id: PersonId, state: Visit) -> List<Kind> {
  Kind.all.filter(kind => {
    not kind.is_cost
      and state.said.parties.any((source, party) => source.kind == kind and party == id)
  })
}

fn changed_guesses(before: Person, after: Person) -> List<Text> {
  var changes = List<Text>()

  // She's never shown a guess that someone who lives elsewhere shares her meals.
  if after.shares_meals != before.shares_meals and (after.lives_here or before.is_at_table()) {
    changes.push(
      if after.shares_meals { "now shares your meals" } else { "no longer shares your meals" }
    )
  }

  if after.depends_on != before.depends_on {
    changes.push(
      if after.depends_on is none { "no longer depends on you" } else { "now depends on you" }
    )
  }

  changes
}

// Says on whom these people now depend, in a clause for each of the two first guesses.
fn new_supporters(ids: [PersonId]) -> List<Text> {
  [(some(visitor_id), "you"), (none, "nobody listed")].filter_map(((supporter, name)) => {
    group = visit.home.people.filter(it => ids.has(it.id) and it.depends_on == supporter)
    first = try group.first()
    verb = if group.size > 1 or first.is_visitor() { "depend" } else { "depends" }
    "{words.names(group)} now {verb} on {name}"
  })
}

fn describe_move(moved: [Screening], verdict: Verdict) -> Text? {
  group = moved.filter(it => it.verdict == verdict)
  if group.is_empty() { none } else { "Now {verdict.name}: {words.titles(group)}." }
}
