// The controls for saying how much an income or a cost is.
import ../rules/answers { Answer }
import ../rules/bands
import ../rules/money { Period }
import ../rules/person { PersonId }
import ../rules/sources { Source }
import ../visit
import ./advice

pub view RangePicker(on.pick: Answer) {
  <div class="bands" role="group" aria-label="Dollars a month">
    for band in bands.all key band.low {
      <button aria-label="{money.show_range(band)} a month" on.click={on.pick(:rough(band))}>
        <b>{money.show_range(band)}</b>
        <small>"≈ {money.show_range(money.by_the_week(band))} a week"</small>
      </button>
    }
  </div>
  <details>
    <summary>"Give my own range"</summary>
    <OwnRange on.pick={on.pick(value)}/>
  </details>
}

view OwnRange(on.pick: Answer) {
  var from = ""
  var to = ""
  var period = Period.month
  var is_refused = false

  fn submit() {
    (some(first), some(second)) = (money.parse(@from), money.parse(@to)) else {
      @is_refused = true
      return
    }

    on.pick(Answer.between(@period.monthly(first), @period.monthly(second)))
  }

  <form on.submit={submit()} on.input={@is_refused = false}>
    <div class="fields">
      <Dollars label="From" text={edit @from}/>
      <Dollars label="To" text={edit @to}/>
      <PeriodField period={edit @period}/>
    </div>
    if @is_refused {
      <p class="alert danger" role="alert">"Write both ends in dollars, such as 800 and 1,200."</p>
    }
    <button>"Use this range"</button>
  </form>
}

pub view Dollars(label: Str, edit text: Text) {
  <label>
    {label}
    <span class="input">
      <span>"$"</span>
      <input aria-label={label} inputmode="decimal" autocomplete="off" value={edit @text}/>
    </span>
  </label>
}

pub view PeriodField(edit period: Period) {
  <label>
    "How often"
    <select value={edit @period}>
      for choice in Period.all { <option value={choice.name}>{choice.label}</option> }
    </select>
  </label>
}

// This draws nothing unless someone listed could get this cost, or pay this income.
pub view PartyField(source: Source, edit party: PersonId?) {
  live choices = sources.possible_parties(visit.home, source)

  if @choices.is_empty() { return }
  <div class="party" class.payee={source.kind.is_cost} class.payer={not source.kind.is_cost}>
    <label>
      if source.kind.is_cost { "Who gets this money?" } else { "Who pays this money?" }
      <select value={edit @party}>
        <option value="">"Nobody on my list"</option>
        for someone in @choices { <option value={someone.id}>{someone.name}</option> }
      </select>
    </label>
    if advice.why_name_party(source.kind) is some(reason) { <p class="muted">{reason}</p> }
    if source.kind.is_cost {
      <p class="muted" role="status">{advice.keep_out_of_pay(visit.home, @party)}</p>
    }
  </div>
}
