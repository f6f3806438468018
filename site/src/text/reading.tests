import ./words

expect read_span(" 90 ") == 90
expect read_span("1H30") == 90
expect read_span("2 hrs 5 mi") == 125
expect read_span("1 week") == 10_080
expect read_start("4:38") == 278
expect read_start("Day 2 00:05") == 1445
expect read_start("04:38 on day 2") == 1718
expect read_start(" 4:38, On Day 1 ") == 278

test "a span that's empty, unclear or out of range is refused" {
  typed = each(
    "",
    "0",
    "-5",
    "1.5h",
    "1,44",
    "1,5",
    "1,5h",
    "0,090",
    "1,,440",
    "1, 440",
    "1h,30",
    "1,000h",
    "10,081",
    "1 440",
    "1d 2",
    "5m 1h",
    "30 s",
    "1 month",
    "h",
    "10081",
    "é5",
    "5é",
    "99999999999999999999",
    "9223372036854775807w",
  )
  expect read_span(typed) is none
}

test "a start that's unclear or outside the first week is refused" {
  typed = each("", "9", "9:5", "24:00", "10:60", "9:30 pm", "day 0, 10:00", "day 8, 00:00", "day 2")
  expect read_start(typed) is none
}

test "a start in a sentence's words needs one time and one day of the first week" {
  typed = each(
    "04:38 on",
    "04:38 on day",
    "04:38 on day 0",
    "00:00 on day 8",
    "04:38 on day 1,2",
    "24:00 on day 2",
    " on day 2",
    "day 2, 04:38 on day 3",
    "04:38 on day 2 on day 3",
  )
  expect read_start(typed) is none
}

test "what the page writes reads back" (length: Minutes, start: Start) {
  expect read_span(words.short_span(length)) == length
  expect read_span(words.span(length)) == length
  expect read_span(words.minutes(length)) == length and read_span(length.with_commas()) == length
  expect read_start(words.stamp(start)) == start
  expect read_start(words.moment(start)) == start
}

test "a comma is read only between the thousands and the hundreds" (length: Minutes) {
  plain = "{length}"
  for at in 0..=plain.size {
    is_in_place = length >= 1000 and at == plain.size - 3
    expect read_span("{plain[..at]},{plain[at..]}") == if is_in_place { some(length) } else { none }
  }
}

test "a wait is read from none to a week" (wait: Wait) {
  expect read_wait(words.short_span(wait)) == wait and read_wait(words.minutes(wait)) == wait
  expect read_wait(each("", " ", "min", "-1", "10,081", "1 week 1 min")) is none
}

test "no text makes a reader panic" (typed: Text) {
  _ = read_span(typed)
  _ = read_start(typed)
  _ = read_wait(typed)
}
