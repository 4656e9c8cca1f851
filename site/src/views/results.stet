// The last step, which lists the likely, undecided and unlikely programs.
import icons { Icon }
import ../rules/interview
import ../rules/money
import ../rules/range { Verdict }
import ../rules/screening { Screening, total_worth }
import ../visit
import ./emblem { Emblem }
import ./gauge { Gauge, VerdictBadge }
import ./picture { Picture }
import ./review { Review }
import ./words
import ./working { Working }

table meaning(verdict: Verdict) -> Str {
  :likely    => "The income after costs is within the limit, even at its highest."
  :undecided => "The income after costs could be on either side of the limit."
  :unlikely  => "The income after costs is over the limit, even at its lowest."
}

pub view Results() {
  <div class="results">
    <Summary/>
    for verdict in Verdict.all {
      group = visit.screenings.filter(it => it.verdict == verdict)
      if group.is_empty() { continue }
      <section data-group={verdict}>
        <div class="group-title">
          <h2>{verdict.label}</h2><p class="muted">{meaning(verdict)}</p>
        </div>
        for found in group { <ProgramCard found={found}/> }
      </section>
    }
    <p class="unasked muted">
      "We don’t ask about board paid to anyone but you or your spouse or partner at home, child support paid to a parent under 18, or the “other income” of anyone under 18. Rent or child care that’s paid to someone on your list isn’t added to their income. Any of those could change a result."
    </p>
    <Review/>
  </div>
}

view Summary() {
  live likely = total_worth(visit.screenings, :likely)
  live possible = total_worth(visit.screenings, :undecided)

  <header class="summary">
    <div>
      <h1 id="title" tabindex="-1">
        if @likely > 0 {
          "You could get about " <em>"{money.show(@likely)} a month"</em> " in help."
        } else if @possible > 0 {
          "It’s too soon to say."
        } else {
          "None of these six programs looks likely."
        }
      </h1>
      <p class="lead">
        if @possible > 0 { "Help worth {money.show(@possible)} is still undecided. " }
        "All of the figures here are for one month."
      </p>
    </div>
    <button class="screen-only" on.click={Window.print()}>
      <Icon name={icons.printer}/>"Print"
    </button>
  </header>
}

view ProgramCard(found: Screening) {
  var is_explaining = false

  <article class="panel" data-program={found.program}>
    <div class="about">
      <header>
        <Emblem program={found.program}/>
        <div class="who">
          <h3>{found.program.title}</h3>
          <small class="worth">
            "{found.program.helps_with}, worth {money.show(found.worth())}"
          </small>
        </div>
        <VerdictBadge verdict={found.verdict}/>
      </header>
      <p class="members">
        <b>"Counts {words.head_count(found.members.size)}: "</b>
        "{words.names(found.members)}."
      </p>
      <Gauge found={found}/>
      if found.verdict == :undecided { <Missing found={found}/> }
      <button
        class="link screen-only"
        aria-label="How we counted {found.program.title}"
        on.click={@is_explaining = true}
      >
        "How we counted"
      </button>
    </div>
    <Picture home={visit.home} program={found.program}/>
  </article>
  if @is_explaining {
    <Working found={found} on.close={@is_explaining = false}/>
  }
}

view Missing(found: Screening) {
  live sources = interview.missing(found, visit.said)
  live names = @sources.map(source => {
    name = words.source_name(visit.home, source)
    if visit.said.about(source).is_measured() { "the exact figure for {name}" } else { name }
  })

  <div class="missing">
    <p>"Still to find out: {words.first_few(@names)}."</p>
    <button
      class="small screen-only"
      aria-label="Answer now for {found.program.title}"
      on.click={visit.reopen(@sources)}
    >
      "Answer now"
    </button>
  </div>
}
