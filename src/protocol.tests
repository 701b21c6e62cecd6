test "a malformed line is told what's wrong with it" {
  for (line, rejection) in [
    ("HELLO", Rejection.unknown_command),
    ("status x", :unknown_command),
    ("STATUS", :bad_arguments),
    ("STATUS x y", :bad_arguments),
    ("STATUS é", :bad_name),
    ("EXPERIMENT x 300", :bad_arguments),
    ("EXPERIMENT x -1 60", :bad_seconds),
    ("EXPERIMENT x 0 0", :bad_seconds),
    ("EXPERIMENT x 2592001 60", :bad_seconds),
    ("EXPERIMENT x 0 99999999999999999999", :bad_seconds),
  ] {
    _ = parse(line) catch actual {
      expect actual == rejection
      continue
    }

    panic("a malformed line was accepted")
  }
}

expect parse("STATUS {"x".repeat(64)}") is :query(_, :status)
expect parse("STATUS {"x".repeat(65)}") fails :bad_name
