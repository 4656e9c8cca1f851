// What's proved about the rules, beyond the claims that each function makes about itself. Nothing
// here runs. `screen` claims that its result follows from her answers, so a promise that requires
// `follows_from` holds for every result.
//
// Each `pub proof fn` is a promise that users rely on, and README.md says it in their words. The
// private ones are only steps toward those, and are all in promises/steps.stet.
import ./answers { Answers }
import ./bands
import ./household { Household }
import ./income
import ./interview { Ranges, figures_could_settle, highest_bottom, is_open, lowest_top }
import ./membership
import ./money
import ./person { Person }
import ./programs { Program }
import ./range { Cents, Range }
import ./screening { Screening, screen }
import ./sources { Kind, Source }
import ./tally {
  Amount, Tally, each_up_to, is_at_most, only, published_after_costs, published_cap, published_rent,
  sum_of, up_to,
}

part promises/counting
part promises/after_costs
part promises/verdicts
part promises/asking
part promises/ranges
part promises/steps
