import ./helpers { send_all, verdict }

test "an experiment can be sent again, but not changed" {
  var state = State {}
  send_all(edit state, ["EXPERIMENT x 300 3600", "EXPERIMENT x 300 3600", "EXPERIMENT y 0 1"])
  expect verdict(edit state, "EXPERIMENT x 301 3600") == "conflict"
  expect verdict(edit state, "EXPERIMENT x 300 3601") == "conflict"
}
