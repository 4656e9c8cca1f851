// The state of one visit, and the changes that she can make to it. An advice center's computer is
// shared, so it's kept for this tab only. keeping/erasing.stet tells how it's erased.
import json { Json }
import storage
import extra/undo
import ./rules/answers { Answer, Answers }
import ./rules/example
import ./rules/household { Household }
import ./rules/interview
import ./rules/person { PersonId }
import ./rules/screening
import ./rules/sources { Source }

pub table Step | label: Str {
  people       | "People"
  meals        | "Meals"
  support      | "Support"
  income       | "Income"
  results      | "Results"
}

// There's no step until the visitor has left the first screen.
pub data Visit {
  step: Step? = none,
  home: Household = Household(),
  said: Answers = Answers {},
  is_example: Bool = false,
}

pub Step is Json
pub Visit is Json

pub const storage_key = "visit"

// Undo is only for what this page did. If another has changed the visit, it may have erased it.
live saved =
  storage.slot(storage_key, Visit {}, area: :session, on.outside_change: @history.clear())

var history = undo.History<Answers>.new()

pub live current = @saved.value
pub live step = @saved.value.step
pub live home = @saved.value.home
pub live said = @saved.value.said
pub live is_example = @saved.value.is_example
pub live can_take_back = @history.can_undo()
pub live screenings = screening.screen_all(@home, @said)
pub live question = interview.next_question(@home, @screenings, @said)

pub fn is_blank() -> Bool { @saved.value == Visit {} }

pub fn is_untouched_example() -> Bool {
  @is_example and @home == example.family and @said == example.replies()
}

pub fn is_needed(source: Source) -> Bool { @screenings.any(it => interview.needs(it, source)) }

// Each screen and each question has one heading, where a keyboard or a screen reader starts again.
pub fn turn_page() {
  Window.focus("title")
  Window.scroll("html", 0, 0)
}

pub fn go_to(next: Step) {
  @saved.change(it => it.step = next)
  turn_page()
}

// Puts this in the visit's place, with nothing to undo.
pub fn replace_with(next: Visit) {
  @history.clear()
  @saved.set(next)
}

pub fn show_example() {
  @saved.set(Visit {
    step: :results,
    home: example.family,
    said: example.replies(),
    is_example: true,
  })

  turn_page()
}

pub fn add_person(details: household.Details) { _ = @saved.change(it => it.home.add(details)) }

pub fn correct_person(id: PersonId, details: household.Details) {
  @saved.change(it => {
    it.home.correct(id, details)
    it.said.forget_young_payers(it.home)
  })
}

pub fn set_shares_meals(id: PersonId, shares_meals: Bool) {
  @saved.change(it => it.home.set_shares_meals(id, shares_meals))
}

pub fn set_supporter(id: PersonId, supporter: PersonId?) {
  @saved.change(it => it.home.set_supporter(id, supporter))
}

pub fn answer(source: Source, given: Answer, party: PersonId?) {
  record([(source, given)], parties: [(source, party)])
  turn_page()
}

pub fn answer_all(replies: [(Source, Answer)]) {
  record(replies)
  turn_page()
}

// Saves these replies, and who gets or pays this money, as one step for `take_back`.
pub fn record(replies: [(Source, Answer)], parties: [(Source, PersonId?)] = []) {
  @history.record(@said)
  @saved.change(it => {
    for (source, party) in parties { it.said.set_party(source, party) }
    for (source, given) in replies { it.said.set(source, given) }
  })
}

pub fn take_back() {
  var earlier = copy @said
  if not @history.undo(edit earlier) { return }

  // Someone whom she named back then may have been corrected to under 18 since.
  earlier.forget_young_payers(@home)
  @saved.change(it => it.said = copy earlier)
  turn_page()
}

// Returns to the interview, to ask again about those of these that went unanswered.
pub fn reopen(sources: [Source]) {
  passed_over = sources.filter(it => @said.about(it).reopened() != @said.about(it))
  if not passed_over.is_empty() {
    record(passed_over.map(it => (it, @said.about(it).reopened())))
  }

  go_to(:income)
}
