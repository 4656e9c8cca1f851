// Sums of money that are only roughly known, and how they stand against a limit.
import json { Json }

pub type Cents = Int where it >= 0

// Both ends are included. A range with no `high` has no upper end.
pub data Range { low: Cents, high: Cents? } where low <= (high else low)

pub Range is Json

pub table Verdict | label: Str {
  likely          | "Likely"
  undecided       | "Undecided"
  unlikely        | "Unlikely"
}

pub fn Range.exactly(amount: Cents) -> Range { Range { low: amount, high: amount } }

pub fn Range.at_least(amount: Cents) -> Range { Range { low: amount, high: none } }

pub fn Range.dollars(low: u32, high: u32) -> Range {
  require low <= high

  Range { low: Int(low) * 100, high: Int(high) * 100 }
}

pub fn Range.has(self, amount: Int) -> Bool { @low <= amount <= (@high else amount) }

pub fn Range.is_exact(self) -> Bool { @high == @low }

// An amount that equals the limit is within it, so a range that ends there isn't on both sides.
pub fn Range.straddles(self, limit: Int) -> Bool {
  @low <= limit and (@high is none or (@high else 0) > limit)
}

pub fn Range.against(self, limit: Int) -> Verdict {
  claim (result == :undecided) == @straddles(limit)
  claim (result == :unlikely) == (@low > limit)

  if @low > limit { return :unlikely }
  if @high is some(high) and high <= limit { return :likely }
  :undecided
}

pub fn total(ranges: [Range]) -> Range {
  claim result.low == ranges.sum(range => range.low)
  claim (result.high is none) == ranges.any(range => range.high is none)
  claim if result.high is some(high) { high == ranges.sum(range => range.high else 0) }

  low: Int = ranges.sum(range => range.low)
  if ranges.any(range => range.high is none) { return Range.at_least(low) }
  Range { low, high: ranges.sum(range => range.high else 0) }
}
