// The ready-made ranges that the visitor can pick from, in dollars a month.
import ./range { Range }

pub const all = [
  Range.dollars(0, 250), Range.dollars(250, 500), Range.dollars(500, 1000),
  Range.dollars(1000, 1500), Range.dollars(1500, 2000), Range.dollars(2000, 2500),
  Range.dollars(2500, 3500), Range.dollars(3500, 5000), Range.at_least(500_000),
]
