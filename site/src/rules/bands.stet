// The ready-made ranges that the visitor can pick from, in dollars a month.
import ./money
import ./range { Cents, Range }

pub const all = [
  Range.dollars(0, 250), Range.dollars(250, 500), Range.dollars(500, 1000),
  Range.dollars(1000, 1500), Range.dollars(1500, 2000), Range.dollars(2000, 2500),
  Range.dollars(2500, 3500), Range.dollars(3500, 5000), Range.at_least(500_000),
]

// Whatever her income is, there's a range that she can truthfully pick.
pub proof fn one_fits(amount: Cents) {
  claim any band in all { band.low <= amount <= (band.high else amount) }
}

// Each range starts where the one before it ends, so they overlap only at those ends.
pub proof fn run_end_to_end() {
  claim every i in 1..all.size {
    all[i - 1].high == all[i].low and all[i - 1].low < all[i].low
  }
}

// Someone who goes by a range's weekly figures gives a true answer, and every sum in whole dollars
// a week is among some range's figures. A year has 52 weeks and 12 months.
pub proof fn weekly_figures_are_true(weekly: Cents) {
  claim every band in all {
    if money.by_the_week(band).has(weekly) {
      band.low * 12 <= weekly * 52 and (band.high is none or weekly * 52 <= (band.high else 0) * 12)
    }
  }

  claim if weekly % 100 == 0 { all.any(band => money.by_the_week(band).has(weekly)) }
}
