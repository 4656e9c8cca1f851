// The first step, in which the visitor lists the people in her life.
import avatar { Avatar }
import icons { Icon }
import widgets/dialog
import ../keeping/erasing
import ../rules/person { Person }
import ../visit
import ./notices
import ./person_form { PersonForm }

pub view People() {
  var is_adding = false

  <h1 id="title" tabindex="-1">"Who lives with you?"</h1>
  <p class="lead">
    "Add everyone under your roof. Add anyone who lives elsewhere too, if they’re your spouse, depend on you or support you."
  </p>
  <ul class="rows" tabindex="-1">
    for someone in visit.home.people { <PersonRow someone={someone}/> }
  </ul>
  <button class="add" on.click={@is_adding = true}><Icon name={icons.plus}/>"Add someone"</button>
  if @is_adding { <PersonForm on.close={@is_adding = false}/> }
}

view PersonRow(someone: Person) {
  var is_editing = false

  <li>
    <Avatar name={someone.name}/>
    <div class="who"><b>{someone.name}</b><small>{describe(someone)}</small></div>
    if not someone.is_visitor() {
      <button class="ghost icon" aria-label="Remove {someone.name}" on.click={remove(someone)}>
        <Icon name={icons.trash_2}/>
      </button>
    }
    <button class="ghost icon" aria-label="Edit {someone.name}" on.click={@is_editing = true}>
      <Icon name={icons.pencil}/>
    </button>
    if @is_editing {
      <PersonForm editing={someone} on.close={@is_editing = false}/>
    }
  </li>
}

action remove(someone: Person) {
  skip if running

  detail = "Anything that you’ve said about their money, a cost that’s paid to them, or child support or other income that they pay, will be erased too."
  if await dialog.confirm(
    "Remove {someone.name}?",
    detail: detail,
    accept: "Remove",
    is_destructive: true,
  ) {
    before = visit.current
    erasing.remove_person(someone.id)
    notices.after_removing(someone, before)
  }
}

pub fn describe(someone: Person) -> Text {
  if someone.is_visitor() { return someone.age.label }
  place = if someone.lives_here { "" } else { " · lives elsewhere" }
  "{someone.relation.label} · {someone.age.label}{place}"
}
