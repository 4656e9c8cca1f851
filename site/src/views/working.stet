// A dialog that explains one program's result: whom it counted, which money, and its limit.
import fields
import icons { Icon }
import extra/data_table
import widgets/dialog
import ../rules/income { Treatment }
import ../rules/membership
import ../rules/money
import ../rules/programs
import ../rules/screening { Screening }
import ../rules/sources { Kind, Source }
import ../visit
import ./deductions { Deductions, Sum }
import ./emblem { Emblem }
import ./gauge { Gauge, VerdictBadge }
import ./words

pub view Working(found: Screening, on.close) {
  <dialog.Dialog class="working" aria-label={found.program.title} on.close={on.close()}>
    <header>
      <Emblem program={found.program}/>
      <h2>{found.program.title}</h2>
      <VerdictBadge verdict={found.verdict}/>
      <button class="ghost icon" aria-label="Close" on.click={on.close()}>
        <Icon name={icons.x}/>
      </button>
    </header>
    <h3>"Who counts"</h3>
    <p class="muted">{membership.who_counts(found.program)}</p>
    <Reasons found={found}/>
    <h3>"Which money counts"</h3>
    <Ledger found={found}/>
    <h3>"Which costs come off"</h3>
    <Deductions found={found}/>
    if found.may_take_off() {
      <h3>"The sum"</h3>
      <Sum found={found}/>
    }
    <h3>"The limit"</h3>
    <p class="muted">{explain_limit(found)}</p>
    <Gauge found={found}/>
  </dialog.Dialog>
}

view Reasons(found: Screening) {
  <ul class="reasons" data-program={found.program}>
    for someone in visit.home.people {
      reason = membership.reason(found.program, visit.home, someone)
      <li class.member={reason.is_counted}>
        if reason.is_counted {
          <Icon name={icons.circle_check}/>
        } else {
          <Icon name={icons.circle_dashed}/>
        }
        <span class="sr-only">
          if reason.is_counted { "Counted:" } else { "Not counted:" }
        </span>
        <span class="who"><b>{someone.name}</b><small>{reason.text}</small></span>
      </li>
    }
  </ul>
}

data Entry { name: Text, amount: Text, kind: Kind, treatment: Treatment }
pub Entry is fields.Fields

// An income is left off if there's none of it, or if it was neither asked about nor counted.
fn entry(found: Screening, source: Source) -> Entry? {
  (answer, payer) = (visit.said.about(source), visit.said.party(source))
  treatment = income.treatment(found.program, visit.home, found.members, visit.said, source)
  if answer == :nothing or (answer == :unasked and payer is none and treatment != :counted) {
    return none
  }

  amount = words.answer_text(answer, visit.is_needed(source))
  name = words.source_title(visit.home, source) + words.party(visit.home, source, payer)
  Entry { name, amount, kind: source.kind, treatment }
}

view Ledger(found: Screening) {
  live entries = sources.incomes(visit.home)
    .filter_map(source => entry(found, source))
    .sorted_by(it => it.treatment != :counted)
  live columns = [
    data_table.column("name", "Income", sortable: false, cell_class: "wrap"),
    data_table.column("amount", "A month", sortable: false, numeric: true),
    data_table.column("treatment", "Counted?", sortable: false, cell_class: "wrap"),
  ]
  live table = data_table.table(@entries, it => it.name, @columns, is_paged: false)

  <data_table.Table table={@table} label="Incomes" empty="There’s no income to count.">
    view cell(row, field) {
      <span class="cell" class.muted={row.treatment != :counted}>
        if field == "treatment" { {row.treatment.text} } else { {@table.cell_text(row, field)} }
      </span>
    }
  </data_table.Table>
  for note in notes(@entries) { <p class="note muted">{note}</p> }
}

// Each kind of income that's left out as the household's own money gets a note, with board first.
fn notes(entries: [Entry]) -> List<Text> {
  Kind.all.sorted_by(kind => kind != :board).flat_map(kind => {
    Treatment.all.filter_map(treatment => {
      reason = try why_not_added(treatment)
      if not entries.any(it => it.kind == kind and it.treatment == treatment) { return none }
      "{words.short_label(kind)} {reason}"
    })
  })
}

table why_not_added(treatment: Treatment) -> Str? {
  :passed_within => "from someone in this household comes out of their own income, so it isn’t added again."
  :passed_back   => "from someone who depends on this household may be its own money coming back, so it isn’t added."
  else           => none
}

fn explain_limit(found: Screening) -> Text {
  scale = programs.income_limit(found.program)
  first = "It’s {money.show(scale.for_size(1))} a month for one person"
  if found.members.size == 1 { return "{first}." }
  "{first}, and ${scale.further} for each extra person. That makes {money.show(found.limit)} for {found.members.size}."
}
