// Recognizes the numbers that people type when they don't want to give a price.

import ./money { Amount }

// A doubtful price, such as 9,999, is a joke in one currency and an honest price in another.
pub type Credibility = ordinary | doubtful | placeholder

// Judges a price as it was typed, and ignores its cents.
pub fn credibility(price: Amount) -> Credibility {
  whole = price.to_int(:down)
  if whole <= 1 { return :placeholder }

  digits = whole.ilog10() + 1
  is_pattern = (whole == whole % 10 * ones[digits]) | (whole == counting[digits])
  if not is_pattern or digits < 3 { return :ordinary }
  if digits >= 4 and (whole == ones[digits] or whole == counting[digits]) {
    :placeholder
  } else {
    :doubtful
  }
}

// By their number of digits, these are 1, 11, 111 and so on, and 1, 12, 123, with a 0 after the 9.
const ones = prefixes(1_111_111_111_111_111_111)
const counting = prefixes(1_234_567_890_123_456_789)

fn prefixes(longest: Int) -> List<Int> {
  List.filled_by(20, digits => if digits == 0 { 0 } else { longest / Int(10).pow(19 - digits) })
}

test "empty prices, rows of ones and counting are placeholders" {
  expect credibility(each(-5, 0, 1, 1.99, 1111, 111_111.11, 1234, 1_234_567_890)) == :placeholder
}

test "short patterns, and rows of any digit but one, are doubtful" {
  expect credibility(each(111, 123, 999, 5555, 9999.99, 999_999_999)) == :doubtful
}

test "numbers that aren't a pattern are ordinary" {
  expect credibility(each(2, 12, 99, 1000, 1235, 2345, 8999, 11_110, 1_200_000)) == :ordinary
}

test "patterns of every length are found, and their neighbors aren't" {
  digits = each(4..18)
  (text, expected) = each(
    ("1".repeat(digits), Credibility.placeholder),
    ("12345678901234567".first_bytes(digits), Credibility.placeholder),
    ("8".repeat(digits), Credibility.doubtful),
  )
  whole = text.to_int() else panic("those are digits")
  expect credibility(Amount(whole)) == expected
  expect credibility(Amount(whole + each(-1, 1))) == :ordinary
}
