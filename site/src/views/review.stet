// What the visitor has said about each income and cost, and what was skipped. Any answer can be
// changed.
import icons { Icon }
import widgets/dialog
import ../rules/answers { Answer }
import ../rules/sources { Source }
import ../visit
import ./advice
import ./amounts { PartyField, RangePicker }
import ./notices
import ./words

pub view Review() {
  live incomes = sources.incomes(visit.home)
  live outgoings = sources.costs(visit.home)

  if (@incomes + @outgoings).all(it => visit.said.about(it) == :unasked) { return }
  <section class="review">
    <h2>"Your answers"</h2>
    <p class="muted">
      "We skip whatever no undecided program needs. "
      <span class="screen-only">"Choose an answer to change it."</span>
    </p>
    <div class="incomes"><Group title="Incomes" sources={@incomes}/></div>
    <div class="costs"><Group title="Costs" sources={@outgoings}/></div>
  </section>
}

view Group(title: Str, sources: List<Source>) {
  <h3>{title}</h3>
  <ul class="panel">
    for someone in visit.home.people {
      theirs = sources.filter(it => it.owner() == someone.id)
      if theirs.is_empty() { continue }
      <li>
        <h4>{someone.name}</h4>
        <div class="answers">
          for source in theirs key source { <Given source={source}/> }
        </div>
      </li>
    }
  </ul>
}

view Given(source: Source) {
  var is_changing = false
  live answer = visit.said.about(source)
  live title = words.source_title(visit.home, source)
  live party = visit.said.party(source)
  live text =
    words.answer_text(@answer, visit.is_needed(source)) + words.party(visit.home, source, @party)

  <button
    class="plain answer"
    class.quiet={@answer is :nothing | :unasked}
    disabled={@answer == :unasked and @party is none}
    aria-label="{@title}: {@text}"
    on.click={@is_changing = true}
  >
    <small>
      if source.kind == :board { {@title} } else { {source.kind.label} }
    </small>
    <span>{@text}</span>
  </button>
  if @is_changing {
    <Change source={source} title={@title} text={@text} on.close={@is_changing = false}/>
  }
}

view Change(source: Source, title: Str, text: Str, on.close) {
  var party = visit.said.party(source)

  fn choose(answer: Answer) {
    before = visit.screenings
    visit.record([(source, answer)], parties: [(source, @party)])
    notices.after_changing_answer(before)
    on.close()
  }

  <dialog.AlertDialog class="change" aria-label={title} on.close={on.close()}>
    <header>
      <h2>{title}</h2>
      <button class="ghost icon" aria-label="Close" on.click={on.close()}>
        <Icon name={icons.x}/>
      </button>
    </header>
    <p class="muted">"Now: {text}. Choose a new amount for a month."</p>
    <p class="muted">{advice.how_to_give(visit.home, source)}</p>
    <PartyField source={source} party={edit @party}/>
    if @party != visit.said.party(source) and visit.said.about(source) != :nothing {
      <button class="primary same-amount" on.click={choose(visit.said.about(source))}>
        "Save with the same amount"
      </button>
    }
    <RangePicker on.pick={choose(value)}/>
    <div class="row">
      <button on.click={choose(:nothing)}>"There isn’t any"</button>
      <button on.click={choose(:unknown)}>"I don’t know"</button>
    </div>
  </dialog.AlertDialog>
}
