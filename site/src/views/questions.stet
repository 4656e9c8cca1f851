// The step that asks about money, one question at a time.
import ../rules/answers { Answer }
import ../rules/interview { Question, Topic }
import ../rules/money { Period }
import ../rules/person { visitor_id }
import ../rules/sources { Source }
import ../visit
import ./advice
import ./amounts { Dollars, PartyField, PeriodField, RangePicker }
import ./words

pub view Questions() {
  <section class="panel interview">
    if visit.question is some(question) {
      match question {
        :which(sources) => {
          topic = interview.topic(visit.home, sources[0])
          <Which key={topic} topic={topic} sources={sources}/>
        }
        :rough(source) => <Rough key={(source, visit.said.party(source))} source={source}/>
        :exact(source) => <Exact key={(source, visit.said.party(source))} source={source}/>
      }
      <p class="why">{why(question)}</p>
    } else {
      <Finished/>
    }
  </section>
}

view Finished() {
  live undecided = visit.screenings.filter(it => it.verdict == :undecided)

  <h1 id="title" tabindex="-1">"That’s all we need to ask."</h1>
  <p class="lead">
    if @undecided.is_empty() {
      "Every program is settled."
    } else {
      "We can’t settle {words.titles(@undecided)} yet. Your results say what’s missing."
    }
  </p>
  <div class="row actions">
    <Back/>
    <button class="primary end" on.click={visit.go_to(:results)}>"See my results"</button>
  </div>
}

fn why(question: Question) -> Text {
  titles = words.titles(question.asked_for(visit.screenings, visit.said))
  match question {
    :exact(_) => "We’re asking because it’s too close to call for {titles}."
    :which(_) | :rough(_) => "We’re asking for {titles}."
  }
}

view Back() {
  if visit.can_take_back {
    <button type="button" class="ghost" on.click={visit.take_back()}>"Undo"</button>
  } else {
    <button type="button" class="ghost" on.click={visit.go_to(:support)}>"Back"</button>
  }
}

fn which_title(topic: Topic) -> Text {
  match topic {
    :person(id) if id == visitor_id => "Do you get any of these?"
    :person(id) => "Does {visit.home.name_of(id)} get any of these?"
    :board => "Does anyone here pay {words.board_receivers(visit.home)} rent or board?"
    :young_children => "Does any child under 14 get a pension or disability benefit?"
    :cost(:rent) => "Who pays rent or a mortgage?"
    :cost(:care) => "Does any child under 14 have paid child care?"
    :cost(_) => "Who has medical bills that insurance doesn’t cover?"
  }
}

// What she has put against one line of a list of incomes or costs.
type Mark = blank | ticked | not_sure

table answer_for(mark: Mark) -> Answer {
  :blank    => :nothing
  :ticked   => :something
  :not_sure => :unknown
}

view Which(topic: Topic, sources: List<Source>) {
  var marks = Map<Source, Mark>()

  // A change to an earlier answer can take a marked line off the list.
  live lines = sources.map(it => (it, @marks.get(it) else Mark.blank))

  fn submit() {
    visit.answer_all(@lines.map(((source, mark)) => (source, answer_for(mark))))
  }

  <h1 id="title" tabindex="-1">{which_title(topic)}</h1>
  <p class="lead">"Tick all that apply. If you can’t say about one, mark it “Not sure”."</p>
  <div class="rows">
    for (source, mark) in @lines key source {
      label: Text = if topic is :person(_) {
        source.kind.label
      } else {
        visit.home.name_of(source.person)
      }
      <Line
        label={label}
        hint={advice.what_belongs(visit.home, source)}
        mark={mark}
        on.mark={@marks[source] = value}
      />
    }
  </div>
  <div class="row actions">
    <Back/>
    <button
      class="end"
      disabled={@lines.any(((_, mark)) => mark == :ticked)}
      on.click={visit.answer_all(sources.map(it => (it, Answer.unknown)))}
    >
      "I don’t know"
    </button>
    <button class="primary" on.click={submit()}>
      if @lines.any(((_, mark)) => mark != :blank) { "Continue" } else { "None of these" }
    </button>
  </div>
}

view Line(label: Str, hint: Str, mark: Mark, on.mark: Mark) {
  <div class="line">
    <label>
      <input
        type="checkbox"
        aria-label={label}
        checked={mark == :ticked}
        on.change={on.mark(if checked { :ticked } else { :blank })}
      />
      <span class="who"><b>{label}</b><small>{hint}</small></span>
    </label>
    <label class="not-sure">
      <input
        type="checkbox"
        aria-label="Not sure: {label}"
        checked={mark == :not_sure}
        on.change={on.mark(if checked { :not_sure } else { :blank })}
      />
      "Not sure"
    </label>
  </div>
}

view Rough(source: Source) {
  var party = visit.said.party(source)

  <h1 id="title" tabindex="-1">"Roughly {words.how_much(visit.home, source)} each month?"</h1>
  <p class="lead">{advice.how_to_give(visit.home, source)}</p>
  <PartyField source={source} party={edit @party}/>
  <RangePicker on.pick={visit.answer(source, value, @party)}/>
  <div class="row actions">
    <Back/>
    <button class="end" on.click={visit.answer(source, :unknown, @party)}>"I don’t know"</button>
  </div>
}

view Exact(source: Source) {
  var text = ""
  var period = Period.month
  var is_refused = false
  var party = visit.said.party(source)
  live guess = visit.said.about(source).possible()
  live monthly = money.parse(@text).map(amount => @period.monthly(amount))

  fn submit() {
    match @monthly {
      some(amount) => visit.answer(source, :exact(amount), @party)
      none => @is_refused = true
    }
  }

  papers = if source.kind.is_cost { "A bill, a receipt" } else { "A pay stub, a letter" }

  <h1 id="title" tabindex="-1">"Exactly {words.how_much(visit.home, source)}?"</h1>
  <p class="lead">
    "You said {money.show_range(@guess)} a month. {papers} or a bank statement may have the figure."
  </p>
  <p class="lead">{advice.how_to_give(visit.home, source)}</p>
  <PartyField source={source} party={edit @party}/>
  <form on.submit={submit()} on.input={@is_refused = false}>
    <div class="fields">
      <Dollars label="Amount" text={edit @text}/>
      <PeriodField period={edit @period}/>
    </div>
    <p class="conversion muted" role="status">
      if @monthly is some(amount) {
        "That’s {money.show(amount)} a month."
        if not @guess.has(amount) {
          <b class="warning">" It’s outside the range you gave, so check it."</b>
        }
      } else if @is_refused {
        <b class="danger">"Write an amount in dollars, such as 1,250 or 310.50."</b>
      }
    </p>
    <div class="row actions">
      <Back/>
      <button
        type="button"
        class="end"
        on.click={visit.answer(source, :only_rough(@guess), @party)}
      >
        "I don’t have it"
      </button>
      <button class="primary">"Continue"</button>
    </div>
  </form>
}
