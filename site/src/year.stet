// The year in which everybody begins, and those that a game can be restarted from.
import unicode

pub const first_year = 1953
pub const last_year = 9999

pub type Year = Int where first_year <= it <= last_year

pub fn parse_year(typed: Str) -> Year? {
  spec digits = unicode.trim(typed).bytes
  spec is_four_digits = digits.size == 4 and every digit in digits { '0' <= digit <= '9' }
  spec number = value_of_digits(digits, 10)
  claim (result is not none) == (is_four_digits and 1953 <= number <= 9999)
  claim if result is some(year) { year == number }

  trimmed = unicode.trim(typed)
  if trimmed.size != 4 { return none }
  Year.of(try trimmed.bytes.parse_digits(10))
}
