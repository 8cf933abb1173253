// The user's numbers, kept exactly as they were written, so that "matching" never means "close".

const whole_digits = 15
const decimal_places = 20  // Enough for a float that was printed in full.
const one: i128 = 100_000_000_000_000_000_000
const too_high: i128 = 1_000_000_000_000_000 * one

// A number, counted in units of its twentieth decimal place.
pub type Height = i128 where -too_high < it < too_high

pub table Misfit | complaint: Str {
  not_a_number   | "isn't a number"
  too_long       | "has more digits than my crayon (15 before the point, 20 after)"
}

const currencies: [Str; 5] = ["$", "£", "€", "¥", "₹"]

pub fn whole(n: i32) -> Height { i128(n) * one }

// Reads a number such as 7.5, -3, .5, $1,200.50 or 45%.
pub fn parse(word: Str) -> Height {
  (is_negative, digits) = split_sign(word)
  (front, back) = digits.cut('.')
  units = without_grouping(front) else fail Misfit.not_a_number
  decimals = back else ""
  if not is_digits(units + decimals) { fail Misfit.not_a_number }
  if units.bytes.size - units.bytes.skip(0, "0") > whole_digits { fail Misfit.too_long }
  if decimals.size > decimal_places { fail Misfit.too_long }

  var size: i128 = 0
  for digit in (units + decimals.pad_end(decimal_places, '0')).bytes {
    size = size * 10 + i128(digit - '0')
  }

  if is_negative { -size } else { size }
}

// Writes every digit that matters, with commas between the thousands.
pub fn show(height: Height) -> Text {
  sign = if height < 0 { "-" } else { "" }
  units = Int(height.abs() / one).with_commas()
  if height % one == 0 { return "{sign}{units}" }

  var decimals = (height.abs() % one).text().pad_start(decimal_places, '0')
  while decimals.ends_with("0") { _ = decimals.pop() }
  "{sign}{units}.{decimals}"
}

// Takes off the sign and the symbols. The sign may be on either side of a currency symbol.
fn split_sign(word: Str) -> (Bool, Str) {
  signed = without_currency(word).trim_suffix("%")
  if (signed.strip_prefix("-") else signed.strip_prefix("−")) is some(rest) {
    return (true, without_currency(rest))
  }

  (false, without_currency(signed.trim_prefix("+")))
}

// Says whether the word is just what comes before the digits of a number below zero.
pub fn is_minus_sign(word: Str) -> Bool { split_sign(word) is (true, "") }

pub fn is_currency(word: Str) -> Bool { currencies.has(word) }

pub fn has_currency(word: Str) -> Bool { currencies.any(symbol => word.contains(symbol)) }

fn without_currency(word: Str) -> Str {
  for symbol in currencies {
    if (word.strip_prefix(symbol) else word.strip_suffix(symbol)) is some(rest) { return rest }
  }

  word
}

// Returns none if there are commas that don't mark thousands.
fn without_grouping(units: Str) -> Text? {
  (first, some(rest)) = units.cut(',') else return units
  if not (1 <= first.size <= 3) or first.starts_with("0") { return none }
  if rest.split(',').any(group => group.size != 3) { return none }
  units.replace(",", "")
}

pub fn is_digits(text: Str) -> Bool { not text.is_empty() and text.bytes.all(b => b.is_digit()) }
