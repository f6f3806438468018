type HourOfDay = Int where 0 <= it < 24
type MinuteOfHour = Int where 0 <= it < 60

expect span(1) == "1 minute"
expect span(60) == "1 hour"
expect span(90) == "90 minutes"
expect span(278) == "4 hours 38 minutes"
expect span(1441) == "1 day 1 minute"
expect span(101_596_320) == "70,553 days"
expect [1, 60, 1440].map(total => "{period(span(total))}") == ["minute", "hour", "day"]
expect period(span(21)) == "21 minutes" and period(span(1800)) == "1 day 6 hours"
expect short_span(120) == "120 min"
expect short_span(10_079) == "6d 23h 59m"
expect stamp(1439) == "23:59"
expect stamp(1440) == "day 2, 00:00"
expect moment(2885) == "00:05 on day 3"
expect [times(1), times(2), times(1200)] == ["once", "twice", "1,200 times"]

// The page tests write what they expect with these same functions, so a slip here would pass there.
test "a time is written by its day and its clock, however late" (
  days: u16,
  hours: HourOfDay,
  rest: MinuteOfHour,
) {
  time = (Int(days) * 24 + hours) * 60 + rest
  (face, number) =
    ("{hours / 10}{hours % 10}:{rest / 10}{rest % 10}", (Int(days) + 1).with_commas())
  expect stamp(time) == if days == 0 { face } else { "day {number}, {face}" }
  expect moment(time) == if days == 0 { face } else { "{face} on day {number}" }
}

test "the parts of a span add up to it, however long" (total: u32) {
  parts = span(total).replace(",", "").split(' ').list().map(word => "{word}")
  var sum = 0
  for part in parts.chunks(2) {
    count = part[0].to_int() else panic("not a number")
    expect part[1].ends_with("s") == (count != 1)
    sum += count * match part[1] {
      "day" | "days" => 1440
      "hour" | "hours" => 60
      "minute" | "minutes" => 1
      else => panic("not a unit")
    }
  }

  expect sum == total
}
