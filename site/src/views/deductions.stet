// The parts of "How we counted" that give each cost, what came off or why nothing did, and the sum.
import fields
import extra/data_table
import ../rules/costs
import ../rules/money
import ../rules/programs { Program }
import ../rules/range { Range }
import ../rules/screening { Screening }
import ../rules/sources { Kind, Source }
import ../rules/tally { Amount, Tally }
import ../visit
import ./words

data Entry { name: Text, amount: Text, outcome: Text, is_allowed: Bool = true }
pub Entry is fields.Fields

pub view Deductions(found: Screening) {
  live entries =
    costs.kinds.flat_map(kind => entries_for(found, kind)).sorted_by(it => not it.is_allowed)
  live columns = [
    data_table.column("name", "Cost", sortable: false, cell_class: "wrap"),
    data_table.column("amount", "A month", sortable: false, numeric: true),
    data_table.column("outcome", "Comes off", sortable: false, cell_class: "wrap"),
  ]
  live table = data_table.table(@entries, it => it.name, @columns, is_paged: false)

  <div class="deductions">
    <p class="allowances muted">{explain_rules(found.program)}</p>
    <data_table.Table table={@table} label="Costs" empty="There are no costs to take off.">
      view cell(row, field) {
        <span class="cost-cell" class.muted={not row.is_allowed}>
          {@table.cell_text(row, field)}
        </span>
      }
    </data_table.Table>
  </div>
}

fn explain_rules(program: Program) -> Text {
  rules = costs.kinds_for(program).map(kind => {
    (cap, floor) = (money.show(costs.cap(program, kind)), money.show(costs.rent_floor(program)))
    match kind {
      :rent => "Rent: the part over {floor}, but {cap} at most."
      :care =>
        "Child care: up to {cap} for each child, and no more in all than the pay that’s counted."
      _ if costs.is_for_seniors(program, kind) =>
        "Medical bills: up to {cap} for each person who’s 65 or older."
      else => "Medical bills: up to {cap} for each person."
    }
  })

  if rules.is_empty() { "{program.title} doesn’t take off any costs." } else { rules.join(" ") }
}

// Costs that are limited all together get one more row, for their total.
fn entries_for(found: Screening, kind: Kind) -> List<Entry> {
  listed =
    tally.of_kind(sources.costs(visit.home), kind).filter(it => visit.said.about(it) != :nothing)
  parts = listed.filter(it => found.allowed.has(it))
  has_total = parts.size > 1 and is_limited_together(found, kind)
  var entries = listed.filter_map(cost => entry(found, cost, has_total))
  if has_total {
    entries.push(Entry {
      name: if kind == :rent { "All shares of rent" } else { "All child care" },
      amount: money.show_range(range.total(parts.map(it => visit.said.about(it).possible()))),
      outcome: outcome_together(found, kind),
    })
  }

  entries
}

fn is_limited_together(found: Screening, kind: Kind) -> Bool {
  kind == :rent or (kind == :care and found.poorest.off(:care) < found.poorest.care)
}

// A cost is left off if it was neither asked about nor allowed.
fn entry(found: Screening, cost: Source, has_total: Bool) -> Entry? {
  (answer, payee) = (visit.said.about(cost), visit.said.party(cost))
  treatment = costs.treatment(found.program, found.members, visit.said, cost)
  if answer == :unasked and payee is none and treatment != :allowed { return none }
  outcome: Text = match treatment {
    :exempt_kind => "Nothing, not this kind"
    :outsider => "Nothing, outside this household"
    :under_65 => "Nothing, under 65"
    :paid_within => "Nothing{words.party(visit.home, cost, payee)} within this household"
    :allowed if not is_limited_together(found, cost.kind) => outcome_alone(found, cost)
    :allowed if not has_total => outcome_together(found, cost.kind)
    :allowed if cost.kind == :rent => "Added to the other shares"
    :allowed => "{outcome_alone(found, cost)}, if the pay covers it"
  }

  Entry {
    name: words.source_title(visit.home, cost),
    amount: words.answer_text(answer, visit.is_needed(cost)),
    outcome,
    is_allowed: treatment == :allowed,
  }
}

fn outcome_alone(found: Screening, cost: Source) -> Text {
  (given, cap) = (visit.said.about(cost).possible(), costs.cap(found.program, cost.kind))
  show_off(Range { low: tally.at_most(given.low, cap), high: tally.at_most(given.high, cap) }, cap)
}

fn outcome_together(found: Screening, kind: Kind) -> Text {
  off = found.taken_off(kind)
  match (kind, off.high == 0) {
    (:rent, true) => "Nothing, not over {money.show(costs.rent_floor(found.program))}"
    (:rent, false) => show_off(off, costs.cap(found.program, :rent))
    (_, true) => "Nothing, as no pay is counted"
    (_, false) =>
      "{money.show_range(off)}, as the pay that’s counted is {money.show_range(found.pay())}"
  }
}

fn show_off(off: Range, cap: Int) -> Text {
  "{money.show_range(off)}{if off.low == cap { ", the most allowed" } else { "" }}"
}

data Line { name: Text, lowest: Text, highest: Text }
pub Line is fields.Fields

// Each end of a range has its own column, since the ranges themselves can't be subtracted.
pub view Sum(found: Screening) {
  live lines = sum_lines(found)
  live is_exact = @lines.all(it => it.lowest == it.highest)
  live columns = [
    data_table.column("name", "Step", sortable: false, cell_class: "wrap"),
    data_table.column(
      "lowest",
      if @is_exact { "A month" } else { "At lowest" },
      sortable: false,
      numeric: true,
    ),
    data_table.column("highest", "At highest", sortable: false, hidden: @is_exact, numeric: true),
  ]
  live table = data_table.table(@lines, it => it.name, @columns, is_paged: false)
  live skipped = found.uncertain.filter(it => {
    it.kind.is_cost and visit.said.about(it).is_pending() and not visit.is_needed(it)
  })

  <div class="sum">
    <data_table.Table table={@table} label="The sum" cards={false}>
      view cell(row, field) {
        <span class="sum-cell" class.total={@lines.last() == row}>
          {@table.cell_text(row, field)}
        </span>
      }
    </data_table.Table>
    if found.poorest.all_off() > found.income.low {
      <p class="remark muted">"The income after costs is never below $0."</p>
    }
    if not @skipped.is_empty() and not found.after_costs.is_exact() {
      names = words.first_few(@skipped.map(it => words.source_name(visit.home, it)))
      <p class="remark muted">
        "The range is this wide because we skipped {names}. A skipped cost could be anything, but no amount would change this result."
      </p>
    }
  </div>
}

fn sum_lines(found: Screening) -> List<Line> {
  taken = costs.kinds_for(found.program)
    .map(kind => line(found, kind.label, it => show_minus(it.off(kind))))
  [line(found, "Income before costs", it => show_amount(it.income))]
    + taken
    + [line(found, "Income after costs", it => show_amount(it.after_costs()))]
}

fn line(found: Screening, name: Str, figure: fn(Tally) -> Text) -> Line {
  Line { name, lowest: figure(found.poorest), highest: figure(found.richest) }
}

fn show_minus(off: Int) -> Text { "{if off > 0 { "−" } else { "" }}{money.show(off)}" }

fn show_amount(amount: Amount) -> Text { amount.map(it => money.show(it)) else "Not known" }
