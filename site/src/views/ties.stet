// The steps that ask who shares meals, and who depends on whom.
import avatar { Avatar }
import ../rules/person { Person }
import ../visit
import ./people { describe }

pub view Meals() {
  live housemates = visit.home.others().filter(it => it.lives_here)

  <h1 id="title" tabindex="-1">"Who shares your meals?"</h1>
  if @housemates.is_empty() {
    <p class="lead">"You live alone, so there’s nothing to answer here."</p>
    return
  }
  <p class="lead">
    "Tick everyone that you usually buy and cook food with. We’ve made a first guess."
  </p>
  <div class="rows">
    for someone in @housemates {
      <label>
        <input
          type="checkbox"
          aria-label="{someone.name} shares your meals"
          checked={someone.shares_meals}
          on.change={visit.set_shares_meals(someone.id, checked)}
        />
        <Avatar name={someone.name}/>
        <span class="who"><b>{someone.name}</b><small>{describe(someone)}</small></span>
      </label>
    }
  </div>
}

pub view Support() {
  <h1 id="title" tabindex="-1">"Who depends on whom?"</h1>
  if visit.home.others().is_empty() {
    <p class="lead">"You haven’t listed anyone else, so there’s nothing to answer here."</p>
    return
  }
  <p class="lead">
    "A person depends on whoever pays more than half of their living costs. In the picture, an arrow leads from them to that person."
  </p>
  <ul class="rows">
    for someone in visit.home.people { <SupportRow someone={someone}/> }
  </ul>
}

view SupportRow(someone: Person) {
  live verb = if someone.is_visitor() { "depend on" } else { "depends on" }

  <li>
    <Avatar name={someone.name}/>
    <span class="who"><span><b>{someone.name}</b>" {@verb}"</span></span>
    <select
      aria-label="{someone.name} {@verb}"
      value={someone.depends_on}
      on.change={visit.set_supporter(someone.id, value)}
    >
      <option value="">"Nobody listed"</option>
      for other in visit.home.people.filter(it => it.id != someone.id) {
        <option value={other.id}>{other.name}</option>
      }
    </select>
  </li>
}
