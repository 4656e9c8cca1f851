// The ready-made ranges in bands.stet.
part of promises

// Whatever her income is, there's a range that she can truthfully pick.
pub proof fn some_band_fits(amount: Cents) {
  claim any band in bands.all { band.low <= amount <= (band.high else amount) }
}

// Each range starts where the one before it ends, so they overlap only at those ends.
pub proof fn bands_run_end_to_end() {
  claim every i in 1..bands.all.size {
    bands.all[i - 1].high == bands.all[i].low and bands.all[i - 1].low < bands.all[i].low
  }
}

// Someone who goes by a range's weekly figures gives a true answer, and every sum in whole dollars
// a week is among some range's figures. A year has 52 weeks and 12 months.
pub proof fn weekly_figures_are_true(weekly: Cents) {
  claim every band in bands.all {
    if money.by_the_week(band).has(weekly) {
      band.low * 12 <= weekly * 52 and (band.high is none or weekly * 52 <= (band.high else 0) * 12)
    }
  }

  claim if weekly % 100 == 0 { bands.all.any(band => money.by_the_week(band).has(weekly)) }
}
