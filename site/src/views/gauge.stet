// A program's possible income after costs, drawn as a band against its limit.
import icons { Icon }
import ../rules/money
import ../rules/range { Range, Verdict }
import ../rules/screening { Screening }

// The limit is always halfway along, so the limits line up when gauges are stacked.
fn percent(amount: Int, limit: Int) -> F64 { min(F64(amount) * 50.0 / F64(limit), 100.0) }

pub view Gauge(found: Screening) {
  live from = percent(found.after_costs.low, found.limit)
  live to = found.after_costs.high.map(high => percent(high, found.limit)) else 100.0

  <div class="gauge" data-verdict={found.verdict}>
    <div class="track" aria-hidden="true">
      <div
        class="band"
        class.open={found.after_costs.high is none and @from < 90.0}
        style.left="{@from}%"
        style.width="{@to - @from}%"
      ></div>
      <div class="mark"></div>
    </div>
    if found.may_take_off() {
      <span class="figure before">
        "Income before costs " <b class="income">{show(found, found.income)}</b>
      </span>
      <span class="figure">
        "Income after costs " <b class="after">{show(found, found.after_costs)}</b>
      </span>
    } else {
      <span class="figure">
        "Income " <b class="income after">{show(found, found.after_costs)}</b>
      </span>
    }
    <span>"Limit " <b class="limit">{money.show(found.limit)}</b></span>
  </div>
}

fn show(found: Screening, figure: Range) -> Text {
  if found.income == Range.at_least(0) { "not known yet" } else { money.show_range(figure) }
}

pub view VerdictBadge(verdict: Verdict) {
  <span class="verdict" data-verdict={verdict}>
    match verdict {
      :likely => <Icon name={icons.check}/>
      :undecided => <Icon name={icons.scale}/>
      :unlikely => <Icon name={icons.x}/>
    }
    {verdict.label}
  </span>
}
