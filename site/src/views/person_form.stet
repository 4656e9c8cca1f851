// The dialog that adds a person, or corrects one.
import widgets/dialog
import ../rules/household { Details, Refusal }
import ../rules/person { Age, Person, Relation }
import ../visit
import ./notices

table explain(refusal: Refusal) -> Str {
  :no_name        => "Give a first name or a nickname."
  :name_taken     => "That name is already on your list. If this is someone else, add an initial."
  :second_partner => "You’ve already listed a spouse or partner."
  :too_young      => "A spouse, partner or parent has to be 18 or older."
}

pub view PersonForm(editing: Person? = none, on.close) {
  var name: Text = editing?.name else ""
  var relation = editing?.relation
  var age = editing?.age
  var lives_here = editing?.lives_here else true
  var problem: Text? = none
  live is_visitor = editing?.relation == :visitor
  live title = if @is_visitor { "About you" } else { "About {editing?.name else "this person"}" }

  fn save() {
    (some(related_as), some(age_group)) = (@relation, @age) else {
      @problem = if @relation is none { "Choose who they are to you." } else { "Choose their age." }
      return
    }

    details = Details { name: @name, relation: related_as, age: age_group, lives_here: @lives_here }
    keep(editing, details) catch refusal {
      @problem = explain(refusal)
      return
    }

    on.close()
  }

  <dialog.AlertDialog aria-label={@title} on.close={on.close()}>
    <form on.submit={save()} on.input={@problem = none}>
      <h2>{@title}</h2>
      if not @is_visitor {
        <label>
          "First name or nickname"
          <input autofocus autocomplete="off" maxlength="24" value={edit @name}/>
        </label>
        <RelationField relation={edit @relation}/>
      }
      <AgeField age={edit @age} adults_only={@is_visitor}/>
      if not @is_visitor { <PlaceField lives_here={edit @lives_here}/> }
      if @problem is some(problem) { <p class="alert danger" role="alert">{problem}</p> }
      <footer>
        <button type="button" on.click={on.close()}>"Cancel"</button>
        <button class="primary">"Save"</button>
      </footer>
    </form>
  </dialog.AlertDialog>
}

fn keep(editing: Person?, details: Details) {
  before = visit.current
  match editing {
    some(someone) => {
      visit.correct_person(someone.id, details)
      notices.after_correcting(someone, before)
    }
    none => {
      visit.add_person(details)
      notices.after_adding(before)
    }
  }
}

view RelationField(edit relation: Relation?) {
  <fieldset class="pills">
    <legend>"Who are they to you?"</legend>
    for choice in Relation.all.filter(it => it != :visitor) {
      <label>
        <input
          type="radio"
          name="relation"
          checked={@relation == choice}
          on.change={@relation = choice}
        />
        {choice.label}
      </label>
    }
  </fieldset>
}

view AgeField(edit age: Age?, adults_only: Bool) {
  <fieldset class="pills">
    <legend>"Age"</legend>
    for choice in Age.all.filter(it => it.is_adult or not adults_only) {
      <label>
        <input type="radio" name="age" checked={@age == choice} on.change={@age = choice}/>
        {choice.label}
      </label>
    }
  </fieldset>
}

view PlaceField(edit lives_here: Bool) {
  <fieldset class="pills">
    <legend>"Where do they live?"</legend>
    for choice in [true, false] {
      <label>
        <input
          type="radio"
          name="place"
          checked={@lives_here == choice}
          on.change={@lives_here = choice}
        />
        if choice { "With you" } else { "Somewhere else" }
      </label>
    }
  </fieldset>
}
