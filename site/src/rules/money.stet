// Money as people write it and read it.
import ./range { Cents, Range }

// This leaves room for any household's income, and keeps every sum far from overflowing.
const max_digits = 9

pub table Period | label: Str        | times_a_year: Int {
  month          | "a month"         | 12
  week           | "a week"          | 52
  two_weeks      | "every two weeks" | 26
  year           | "a year"          | 1
}

// Rounds to the nearest cent.
pub fn Period.monthly(self, amount: Cents) -> Cents {
  claim (result * 12 - amount * @times_a_year).abs() <= 6

  (amount * @times_a_year + 6) / 12
}

// The whole dollars a week that come to a sum a month in this range, which has to be wide enough
// to have some. Both ends are rounded inward, since a visitor may choose the range by them.
pub fn by_the_week(monthly: Range) -> Range {
  Range {
    low: (monthly.low * 12).ceil_div(52 * 100) * 100,
    high: monthly.high.map(high => high * 12 / (52 * 100) * 100),
  }
}

// Reads an amount such as "1250" or "$1,250.50".
pub fn parse(text: Str) -> Cents? {
  trimmed = text.trim()
  (whole, fraction) = (trimmed.strip_prefix("$") else trimmed).trim().cut('.')
  decimals = fraction else ""
  if decimals.size > 2 { return none }
  cents = try "{decimals}00".first_bytes(2).parse_digits(10)
  Cents.of(try parse_dollars(whole) * 100 + cents)
}

// A comma has to set off thousands, so that "12,50" isn't taken for 1,250, or "0,500" for 500.
fn parse_dollars(text: Str) -> Int? {
  groups = text.split(',').list()
  digits = text.replace(",", "")
  if groups[1..].any(group => group.size != 3) or digits.size > max_digits { return none }
  if groups.size > 1 and (groups[0].size is not 1..=3 or text.starts_with("0")) { return none }
  digits.parse_digits(10)
}

// Cents are shown only if there are any.
pub fn show(amount: Int) -> Text {
  dollars = "${(amount / 100).with_commas()}"
  if amount % 100 == 0 { dollars } else { "{dollars}.{(amount % 100).zero_pad(2)}" }
}

pub fn show_range(range: Range) -> Text {
  high = range.high else return "{show(range.low)} or more"
  if range.is_exact() { show(high) } else { "{show(range.low)}–{show(high)}" }
}
