const backup = Job { interval: 90, length: 14, start: 0 }

fn report_at(start: Int) -> Job { Job { interval: 120, length: 10, start } }

test "intervals of 90 and 120 minutes fold onto half an hour" {
  expect turn(backup, report_at(38)) == 30
  expect gap(backup, report_at(38)) == 8
  expect gap(report_at(38), backup) == 22
  expect spare(backup, report_at(38)) == 6
}

test "runs that touch at either end are clear, and a minute more is a collision" {
  expect not is_clear(backup, report_at(43))
  expect is_clear(backup, report_at(44))
  expect is_clear(backup, report_at(50))
  expect not is_clear(backup, report_at(51))
}
