import ./helpers { ask, send, send_all, verdict }

const plan: List<Str> = ["EXPERIMENT p 0 60", "SCHEDULE p north 08:00 on 09:00"]

test "a plan can be extended before START, and DISCARD removes the new blocks too" {
  var state = State {}
  send_all(edit state, plan + ["EXTEND p north 09:00 off 10:00"])
  expect ask(edit state, "STATUS p", "blocks") == "2"

  send_all(edit state, ["DISCARD p"] + plan)
  expect ask(edit state, "STATUS p", "blocks") == "1"
}

test "only blocks that the zone has in a row are a repeat, and only its original SCHEDULE" {
  var state = State {}
  send_all(edit state, [
    "EXPERIMENT p 0 60",
    "SCHEDULE p north 08:00 on 09:00 off 10:00",
    "EXTEND p north 10:00 off 11:00",
    "EXTEND p north 07:00 gap 12:00 on 13:00 gap 23:00",
    "EXTEND p north 13:00 on 14:00",
  ])

  for (line, expected) in [
    ("EXTEND p north 10:00 off 11:00", "OK"),
    ("EXTEND p north 08:00 on 09:00", "OK"),
    ("EXTEND p north 09:00 off 10:00 off 11:00 gap 12:00 on 13:00", "OK"),
    ("EXTEND p north 08:00 on 09:00 gap 10:00 off 11:00", "conflict"),
    ("EXTEND p north 09:00 off 11:00", "conflict"),
    ("EXTEND p north 11:00 off 12:00", "conflict"),
    ("EXTEND p north 13:00 on 14:00 off 15:00", "conflict"),
    ("SCHEDULE p north 08:00 on 09:00 off 10:00", "OK"),
    ("SCHEDULE p north 08:00 on 09:00", "conflict"),
    ("SCHEDULE p north 10:00 off 11:00", "conflict"),
    ("SCHEDULE p north 08:00 on 09:00 off 10:00 off 11:00", "conflict"),
    ("SCHEDULE p north 08:00 on 09:00 off 10:00 off 11:00 gap 12:00 on 13:00 on 14:00", "conflict"),
  ] {
    expect verdict(edit state, line) == expected
    expect ask(edit state, "STATUS p", "blocks") == "5"
  }
}

test "a refused EXTEND is told what's wrong with it" {
  var state = State {}
  send_all(edit state, plan)
  expect send(edit state, "EXTEND p east 09:00 on 10:00")
    == "ERR unknown_zone the zone east has no schedule"
  expect send(edit state, "EXTEND p north 08:59:59 on 10:00")
    == "ERR conflict new blocks can't start before the zone's last one ends, at 2026-03-02T09:00:00Z"
}
