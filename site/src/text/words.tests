expect span(1) == "1 minute"
expect span(60) == "1 hour"
expect span(90) == "90 minutes"
expect span(278) == "4 hours 38 minutes"
expect span(1441) == "1 day 1 minute"
expect span(101_596_320) == "70,553 days"
expect short_span(120) == "120 min"
expect short_span(10_079) == "6d 23h 59m"
expect stamp(1439) == "23:59"
expect stamp(1440) == "day 2, 00:00"
expect moment(2885) == "00:05 on day 3"
expect [times(1), times(2), times(1200)] == ["once", "twice", "1,200 times"]
