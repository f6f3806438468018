// Reads the spans and times that people type. What could mean two things is refused.
import ../rules/job { Minutes, Start, Wait, day, hour, week }

const units = [
  ("minutes", 1),
  ("mins", 1),
  ("hours", hour),
  ("hrs", hour),
  ("days", day),
  ("weeks", week),
]

const number_marks = ascii_set("0123456789,")

// Nothing on the page is longer than a week, so no sum of these numbers can overflow.
fn read_number(text: Str) -> Int? {
  number = try text.trim().replace(",", "").parse_digits(10)

  // A comma may only set off thousands, since "1,5" could mean one and a half.
  if text.has(',') and text.trim() != number.with_commas() { return none }
  if number <= week { number } else { none }
}

// Any beginning of a unit's name will do, so that a half-typed word is no mistake.
fn read_unit(word: Str) -> Int? {
  units.first_where(unit => unit.0.starts_with(word)).map(unit => unit.1)
}

pub fn read_span(typed: Str) -> Minutes? { Minutes.of(try read_minutes(typed)) }

pub fn read_wait(typed: Str) -> Wait? { Wait.of(try read_minutes(typed)) }

// Reads "90", "1,440 min", "1h30" or "2 days 3 hours". The larger units come first.
fn read_minutes(typed: Str) -> Int? {
  text = typed.trim().lower_ascii()
  if text.is_empty() { return none }
  var rest: Str = text, total = 0, last_unit: Int? = none
  while not rest.is_empty() {
    after_number = rest[rest.bytes.skip(0, number_marks)..]
    number = try read_number(rest[..rest.size - after_number.size])
    word_size = after_number.bytes.find_in(number_marks) else after_number.size
    word = after_number[..word_size].trim()
    rest = after_number[word_size..]

    // A bare number is minutes, if it stands alone or follows the hours.
    if word.is_empty() and (last_unit else hour) != hour { return none }
    unit = if word.is_empty() { 1 } else { try read_unit(word) }
    if last_unit is some(last) and unit >= last { return none }
    total += number * unit
    last_unit = unit
  }

  total
}

// Reads "4:38", "day 2, 04:38" or "04:38 on day 2", on a 24-hour clock.
pub fn read_start(typed: Str) -> Start? {
  text = typed.lower_ascii().replace(",", " ")
  if text.cut_text(" on day") is (time, some(day_number)) { return read_on_day(day_number, time) }
  rest = text.trim().strip_prefix("day") else return Start.of(try read_clock(text))
  (number, some(clock)) = rest.trim().cut(' ') else return none
  read_on_day(number, clock)
}

fn read_on_day(number: Str, clock: Str) -> Start? {
  Start.of((try read_number(number) - 1) * day + try read_clock(clock))
}

fn read_clock(text: Str) -> Int? {
  (before, some(after)) = text.trim().cut(':') else return none
  (hours, minutes) = (try read_number(before), try read_number(after))
  if after.trim().size == 2 and hours < 24 and minutes < 60 { hours * hour + minutes } else { none }
}
