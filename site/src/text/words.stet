// Writes spans and times as the page prints them.
import ../rules/job { day, hour }

fn days_hours_minutes(total: Int) -> (Int, Int, Int) {
  (total / day, total % day / hour, total % hour)
}

// As in "1,440 minutes".
pub fn counted(count: Int, noun: Str) -> Text {
  if count == 1 { "1 {noun}" } else { "{count.with_commas()} {noun}s" }
}

pub fn minutes(count: Int) -> Text { counted(count, "minute") }

pub fn times(count: Int) -> Text {
  match count {
    1 => "once"
    2 => "twice"
    else => "{count.with_commas()} times"
  }
}

// As in "1 day 30 minutes".
pub fn span(total: Int) -> Text {
  if total < 2 * hour and total != hour { return minutes(total) }
  (days, hours, rest) = days_hours_minutes(total)
  parts = [(days, "day"), (hours, "hour"), (rest, "minute")].filter(part => part.0 > 0)
  parts.map(((count, noun)) => counted(count, noun)).join(" ")
}

// What follows "every", where a single unit needs no number.
pub table period(length: Str) -> Str {
  "1 minute" => "minute"
  "1 hour"   => "hour"
  "1 day"    => "day"
  else       => length
}

// As in "1 d 30 min", which fits in a field.
pub fn short_span(total: Int) -> Text {
  if total <= 2 * hour { return "{total} min" }
  (days, hours, rest) = days_hours_minutes(total)
  parts = [(days, "d"), (hours, "h"), (rest, "min")].filter(part => part.0 > 0)
  if parts.size == 3 { return "{days}d {hours}h {rest}m" }
  parts.map(((count, unit)) => "{count} {unit}").join(" ")
}

pub fn clock(time: Int) -> Text {
  (_, hours, rest) = days_hours_minutes(time)
  "{hours.zero_pad(2)}:{rest.zero_pad(2)}"
}

fn day_number(time: Int) -> Text { (time / day + 1).with_commas() }

// A time for a field or a table, as in "day 2, 04:38". Day 1 goes without saying.
pub fn stamp(time: Int) -> Text {
  if time < day { clock(time) } else { "day {day_number(time)}, {clock(time)}" }
}

// A time for a sentence, as in "04:38 on day 2".
pub fn moment(time: Int) -> Text {
  if time < day { clock(time) } else { "{clock(time)} on day {day_number(time)}" }
}
