// The six income tests, which narrow beside the questions as they're answered.
import ../visit
import ./emblem { Emblem }
import ./gauge { Gauge, VerdictBadge }

pub view Board() {
  live settled = visit.screenings.count(it => it.verdict != :undecided)

  <aside class="panel board" aria-label="Where each program stands">
    <p class="eyebrow" role="status">"{@settled} of {visit.screenings.size} programs settled"</p>
    <ul>
      for found in visit.screenings {
        <li data-program={found.program}>
          <Emblem program={found.program}/>
          <p>
            <b>{found.program.title}</b>" "
            <small>{found.members.map(it => it.name).join(", ")}</small>
          </p>
          <VerdictBadge verdict={found.verdict}/>
          <div class="test"><Gauge found={found}/></div>
        </li>
      }
    </ul>
  </aside>
}
