// The dialog that adds a person, or corrects one.
import widgets/dialog
import widgets/toasts
import ../rules/household { Details, Refusal }
import ../rules/person { Age, Person, PersonId, Relation }
import ../rules/sources { Kind }
import ../visit
import ./words

table explain(refusal: Refusal) -> Str {
  :no_name        => "Give a first name or a nickname."
  :name_taken     => "That name is already on your list. If this is someone else, add an initial."
  :second_partner => "You’ve already listed a spouse or partner."
  :too_young      => "A spouse, partner or parent has to be 18 or older."
}

pub view PersonForm(editing: Person? = none, on.close) {
  var name: Text = editing?.name else ""
  var relation = editing?.relation
  var age = editing?.age
  var lives_here = editing?.lives_here else true
  var problem: Text? = none
  live is_visitor = editing?.relation == :visitor
  live title = if @is_visitor { "About you" } else { "About {editing?.name else "this person"}" }

  fn save() {
    (some(related_as), some(age_group)) = (@relation, @age) else {
      @problem = if @relation is none { "Choose who they are to you." } else { "Choose their age." }
      return
    }

    details = Details { name: @name, relation: related_as, age: age_group, lives_here: @lives_here }
    keep(editing, details) catch refusal {
      @problem = explain(refusal)
      return
    }

    on.close()
  }

  <dialog.AlertDialog aria-label={@title} on.close={on.close()}>
    <form on.submit={save()} on.input={@problem = none}>
      <h2>{@title}</h2>
      if not @is_visitor {
        <label>
          "First name or nickname"
          <input autofocus autocomplete="off" maxlength="24" value={edit @name}/>
        </label>
        <RelationField relation={edit @relation}/>
      }
      <AgeField age={edit @age} adults_only={@is_visitor}/>
      if not @is_visitor { <PlaceField lives_here={edit @lives_here}/> }
      if @problem is some(problem) { <p class="alert danger" role="alert">{problem}</p> }
      <footer>
        <button type="button" on.click={on.close()}>"Cancel"</button>
        <button class="primary">"Save"</button>
      </footer>
    </form>
  </dialog.AlertDialog>
}

fn keep(editing: Person?, details: Details) {
  partner = visit.home.partner_at_home()?.id
  match editing {
    some(someone) => correct(someone, details)
    none => visit.add_person(details)
  }

  remind_about_board(partner)
}

// An answer about board covers whoever was her partner at home when she gave it.
pub fn remind_about_board(earlier_partner: PersonId?) {
  if visit.home.partner_at_home()?.id == earlier_partner { return }
  if sources.incomes(visit.home)
      .any(it => it.kind == :board and visit.said.about(it).is_measured()) {
    toasts.show(
      "Rent or board now means what’s paid to {words.board_receivers(visit.home)}. Check it in Your answers, under Income.",
      kind: :warning,
      duration: 10s,
    )
  }
}

// Meals, support and money are on other steps, so a toast says if a correction has changed them.
fn correct(before: Person, details: Details) {
  paid = kinds_paid_by(before.id)
  visit.correct_person(before.id, details)
  after = visit.home.find(before.id) else panic("a correction removes nobody")
  if kinds_paid_by(before.id) != paid {
    toasts.show(
      "{after.name} is under 18, so we’ve erased what you said about {words.listed(paid)} from them.",
      kind: :warning,
      duration: 10s,
    )
  }

  changes = changed_guesses(before, after)
  if changes.is_empty() { return }
  toasts.show("We’ve guessed again: {after.name} {words.listed(changes)}.", duration: 10s)
}

fn kinds_paid_by(id: PersonId) -> List<Text> {
  Kind.all
    .filter(kind => not kind.is_cost)
    .filter(kind => visit.said.parties.any((source, payer) => source.kind == kind and payer == id))
    .map(kind => words.noun(kind))
}

fn changed_guesses(before: Person, after: Person) -> List<Text> {
  var changes = List<Text>()

  // She's never shown a guess that someone who lives elsewhere shares her meals.
  if after.shares_meals != before.shares_meals and (after.lives_here or before.is_at_table()) {
    changes.push(
      if after.shares_meals { "now shares your meals" } else { "no longer shares your meals" }
    )
  }

  if after.depends_on != before.depends_on {
    changes.push(
      if after.depends_on is none { "no longer depends on you" } else { "now depends on you" }
    )
  }

  changes
}

view RelationField(edit relation: Relation?) {
  <fieldset class="pills">
    <legend>"Who are they to you?"</legend>
    for choice in Relation.all.filter(it => it != :visitor) {
      <label>
        <input
          type="radio"
          name="relation"
          checked={@relation == choice}
          on.change={@relation = choice}
        />
        {choice.label}
      </label>
    }
  </fieldset>
}

view AgeField(edit age: Age?, adults_only: Bool) {
  <fieldset class="pills">
    <legend>"Age"</legend>
    for choice in Age.all.filter(it => it.is_adult or not adults_only) {
      <label>
        <input type="radio" name="age" checked={@age == choice} on.change={@age = choice}/>
        {choice.label}
      </label>
    }
  </fieldset>
}

view PlaceField(edit lives_here: Bool) {
  <fieldset class="pills">
    <legend>"Where do they live?"</legend>
    for choice in [true, false] {
      <label>
        <input
          type="radio"
          name="place"
          checked={@lives_here == choice}
          on.change={@lives_here = choice}
        />
        if choice { "With you" } else { "Somewhere else" }
      </label>
    }
  </fieldset>
}
