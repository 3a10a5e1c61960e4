// The words and numbers that formulas and scenarios are made of.
import scan

const digits = ascii_set("0123456789")
const name_characters = ascii_set_where(c => c is 'a'..='z' | 'A'..='Z' | '0'..='9' | '_')

// Reads a name, if one comes next. A name can't begin with a digit.
pub fn read_name(edit input: scan.Scanner) -> Text? {
  if (try input.skip_to_token()).is_digit() { return none }
  name = input.eat_word(name_characters)
  if name.is_empty() { none } else { name }
}

// Reads a whole number, which may be negative.
pub fn read_number(edit input: scan.Scanner) -> Int {
  _ = input.skip_to_token()
  start = input.offset()
  _ = input.eat("-")
  if input.eat_while(digits).is_empty() { fail input.error_at(start, "expected a whole number") }
  if input.rest.starts_with(".") and not input.rest.starts_with("..") {
    fail input.error_at(start, "expected a whole number")
  }

  input.text_since(start).to_int()
    else fail input.error_at(start, "the number doesn't fit in 64 bits")
}

pub fn expect_name(edit input: scan.Scanner) -> Text {
  read_name(edit input) else fail input.error("expected a name")
}

pub fn eat_keyword(edit input: scan.Scanner, keyword: Str) -> Bool {
  input.eat_keyword(keyword, name_characters)
}

// A length of simulated time, or a time since the start.
pub type Ticks = Size

// Wider than Ticks, so that a long chain of the longest delays can't overflow it.
pub type Time = i128

pub fn read_ticks(edit input: scan.Scanner) -> Ticks {
  _ = input.skip_to_token()
  start = input.offset()
  Ticks.of(read_number(edit input)) else fail input.error_at(start, "expected 0 to 2^56 ticks")
}
