import ./helpers { with_dates }

test "a malformed line is told what's wrong with it" {
  for (line, rejection) in [
    ("HELLO", Rejection.unknown_command),
    ("status x", :unknown_command),
    ("STATUS", :bad_arguments),
    ("STATUS x y", :bad_arguments),
    ("STATUS é", :bad_name),
    ("EXPERIMENT x 300", :bad_arguments),
    ("EXPERIMENT x -1 60", :bad_seconds),
    ("EXPERIMENT x 0 0", :bad_seconds),
    ("EXPERIMENT x 2592001 60", :bad_seconds),
    ("EXPERIMENT x 0 99999999999999999999", :bad_seconds),
    ("SCHEDULE x", :bad_arguments),
    ("SCHEDULE x a", :bad_schedule),
    ("SCHEDULE x a 08:00", :bad_schedule),
    ("SCHEDULE x a 08:00 on", :bad_schedule),
    ("SCHEDULE x a 08:00 on 08:00", :bad_schedule),
    ("SCHEDULE x a 08:00 on 09:00 gap 08:30 off 10:00", :bad_schedule),
    ("SCHEDULE x a 08:00 maybe 09:00", :bad_schedule),
    ("SCHEDULE x a 08:00 gap 09:00", :bad_schedule),
    ("SCHEDULE x a 08:00 on 25:00", :bad_time),
    ("EXTEND x", :bad_arguments),
    ("EXTEND x a", :bad_schedule),
    ("EXTEND x a/b 08:00 on 09:00", :bad_name),
    ("EXTEND x a 08:00 gap 09:00", :bad_schedule),
    ("EXTEND x a 08:00 on 25:00", :bad_time),
    ("TOUCH x a", :bad_arguments),
    ("START x 2", :bad_arguments),
    ("START x two", :bad_arguments),
    ("START x 2 1 2", :bad_arguments),
    ("START x two 1", :bad_count),
    ("START x +2 1", :bad_count),
    ("START x 2 -1", :bad_count),
    ("START x 1.5 0", :bad_count),
    ("START x 1000001 1", :bad_count),
    ("START x 2 1000001", :bad_count),
    ("START x 2 99999999999999999999", :bad_count),
    ("REQUEST x t 08:00", :bad_arguments),
    ("PICKUP x t 2026-03-02T08:00:00", :bad_time),
    ("COMPLETE x t 08:00 12.50", :bad_fare),
    ("COMPLETE x t 08:00 -1", :bad_fare),
    ("COMPLETE x t 08:00 1000000001", :bad_fare),
    ("ESTIMATE x 08:00 12:00", :bad_arguments),
    ("ESTIMATE x noon 12:00 60", :bad_time),
    ("ESTIMATE x 08:00 noon 0", :bad_time),
    ("ESTIMATE x 12:00 08:00 0 no/rth", :bad_name),
    ("ESTIMATE x 08:00 12:00 0", :bad_period(:length)),
    ("ESTIMATE x 08:00 12:00 +60", :bad_period(:length)),
    ("ESTIMATE x 08:00 12:00 1.5", :bad_period(:length)),
    ("ESTIMATE x 08:00 12:00 north", :bad_period(:length)),
    ("ESTIMATE x 08:00 12:00 2592001", :bad_period(:length)),
    ("ESTIMATE x 08:00 12:00 99999999999999999999", :bad_period(:length)),
    ("ESTIMATE x 08:00 08:00 60", :bad_period(:empty_range)),
    ("ESTIMATE x 12:00 08:00 60", :bad_period(:empty_range)),
  ] {
    _ = parse(with_dates(line)) catch actual {
      expect actual == rejection
      continue
    }

    panic("a malformed line was accepted")
  }
}

expect parse("STATUS {"x".repeat(64)}") is :query(_, :status)
expect parse("STATUS {"x".repeat(65)}") fails :bad_name
expect parse(with_dates("ESTIMATE x 08:00 08:00:01 2592000")) is :query(_, :estimate(_))
