test "an amount is read as people write it" {
  expect parse("1250") == 125_000
  expect parse(" $1,250.5 ") == 125_050
  expect parse("0.07") == 7
}

test "what isn't plainly an amount is refused" {
  expect parse(each("", "$", "-5", "12,50", "1.234", "1.-2", "1e3", "lots", "9999999999")) is none
}

test "a comma that doesn't set off thousands is refused" {
  expect parse(each("0,500", ",123", "1234,567", "1,2345", "1,,000", "1,000,")) is none
}

test "the largest amount is read, and can be given by the week" {
  expect parse("999,999,999.99") == 99_999_999_999
  expect parse("1,000,000,000") is none
  expect Period.week.monthly(99_999_999_999) == 433_333_333_329
}

test "dollars and cents are read without commas too" (amount: u32) {
  expect parse("{amount / 100}.{(amount % 100).zero_pad(2)}") == Int(amount)
}

test "what's shown reads back" (amount: u32) { expect parse(show(amount)) == Int(amount) }

test "no text makes the reader panic" (text: Text) { _ = parse(text) }

test "other periods are turned into months" {
  expect Period.week.monthly(30_000) == 130_000
  expect Period.two_weeks.monthly(100_000) == 216_667
  expect Period.year.monthly(1_000_000) == 83_333
  expect Period.month.monthly(123) == 123
}

test "a range is shown by its ends" {
  expect show_range(Range.dollars(500, 1000)) == "$500–$1,000"
  expect show_range(Range.exactly(123_405)) == "$1,234.05"
  expect show_range(Range.at_least(500_000)) == "$5,000 or more"
}

expect by_the_week(Range.dollars(250, 1500)) == Range.dollars(58, 346)

test "$60 a week isn't offered as $0 to $250 a month" {
  expect Period.week.monthly(6000) == 26_000
  expect not by_the_week(Range.dollars(0, 250)).has(6000)
}
