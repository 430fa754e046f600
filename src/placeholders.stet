// Recognizes the numbers that people type when they don't want to give a price.

import ./money { Amount }

// A doubtful price, such as 9,999, is a joke in one currency and an honest price in another.
pub type Credibility = ordinary | doubtful | placeholder

// Judges a price as it was typed, and ignores its cents.
pub fn credibility(price: Amount) -> Credibility {
  whole = price.to_int(:down)
  if whole <= 1 { return :placeholder }

  match pattern(whole) {
    none => :ordinary
    some(:counting) | some(:repeated(1)) if whole >= 1000 => :placeholder
    some(_) => :doubtful
  }
}

// `counting` is 123, 1234 and so on, with a 0 after the 9.
type Pattern = repeated(Int) | counting

fn pattern(number: Int) -> Pattern? {
  if number < 100 { return none }
  if first_digit_of_run(number, 0) is some(digit) { return :repeated(digit) }
  if first_digit_of_run(number, 1) == 1 { :counting } else { none }
}

// Returns a number's first digit, if each of the others is `step` more than the one before it.
fn first_digit_of_run(number: Int, step: u8) -> Int? {
  var rest = number
  while rest >= 10 {
    if rest % 10 != (rest / 10 + step) % 10 { return none }
    rest /= 10
  }

  rest
}

test "empty prices, rows of ones and counting are placeholders" {
  expect credibility(each(-5, 0, 1, 1.99, 1111, 111_111.11, 1234, 1_234_567_890)) == :placeholder
}

test "other rows of one digit, and short patterns, are doubtful" {
  expect credibility(each(111, 123, 999, 5555, 9999.99, 999_999_999)) == :doubtful
}

test "the rest are ordinary" {
  expect credibility(each(2, 12, 99, 1000, 1235, 2345, 8999, 11_110, 1_200_000)) == :ordinary
}
