import ./words

expect read_span(" 90 ") == 90
expect read_span("1H30") == 90
expect read_span("2 hrs 5 mi") == 125
expect read_span("1 week") == 10_080
expect read_start("4:38") == 278
expect read_start("Day 2 00:05") == 1445

test "a span that's empty, unclear or out of range is refused" {
  typed = each(
    "",
    "0",
    "-5",
    "1.5h",
    "1,440",
    "1 440",
    "1d 2",
    "5m 1h",
    "30 s",
    "1 month",
    "h",
    "10081",
    "é5",
    "5é",
    "99999999999999999999",
    "9223372036854775807w",
  )
  expect read_span(typed) is none
}

test "a start that's unclear or outside the first week is refused" {
  typed = each("", "9", "9:5", "24:00", "10:60", "9:30 pm", "day 0, 10:00", "day 8, 00:00", "day 2")
  expect read_start(typed) is none
}

test "what the page writes reads back" (length: Minutes, start: Start) {
  expect read_span(words.short_span(length)) == length
  expect read_span(words.span(length)) == length
  expect read_start(words.stamp(start)) == start
}

test "no text makes a reader panic" (typed: Text) {
  _ = read_span(typed)
  _ = read_start(typed)
}
