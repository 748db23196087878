// Reads an age or a band of ages.
import ./syntax { Word }

pub fn looks_like_ages(word: Word) -> Bool { word.text[0].is_digit() }

fn parse_age(digits: Str) -> Size? { Size.of(try digits.parse_digits(10)) }

// Reads `7`, `5-9` or `85+` as its first age, and the age after its last.
pub fn parse_ages(word: Word) -> (Size, Size?) {
  problem = "`{word.text}` isn't an age band such as 7, 5-9 or 85+"
  if word.text.strip_suffix("+") is some(digits) {
    return (parse_age(digits) else fail word.mistake(problem), none)
  }

  (first_digits, last_digits) = word.text.cut('-')
  first = parse_age(first_digits) else fail word.mistake(problem)
  last = parse_age(last_digits else first_digits) else fail word.mistake(problem)
  if last < first { fail word.mistake("`{word.text}` ends before it starts") }
  end = Size.of(last + 1) else fail word.mistake(problem)
  (first, end)
}
