import server/scenarios
import ./estimates { estimate_values, four_hours, hourly_interval }
import ./helpers { ask, label_reply, send, send_all, verdict, village }
import ./scenes { exchange, expect_confirmed, reply_words, with_server }

const plan: List<Str> = ["EXPERIMENT p 0 60", "SCHEDULE p north 08:00 on 09:00"]

test "a plan can be extended before START, and DISCARD removes the new blocks too" {
  var state = State {}
  send_all(edit state, plan + ["EXTEND p north 09:00 off 10:00"])
  expect ask(edit state, "STATUS p", "blocks") == "2"

  send_all(edit state, ["DISCARD p"] + plan)
  expect ask(edit state, "STATUS p", "blocks") == "1"
}

test "only blocks that the zone has in a row are a repeat, and only its original SCHEDULE" {
  var state = State {}
  send_all(edit state, [
    "EXPERIMENT p 0 60",
    "SCHEDULE p north 08:00 on 09:00 off 10:00",
    "EXTEND p north 10:00 off 11:00",
    "EXTEND p north 07:00 gap 12:00 on 13:00 gap 23:00",
    "EXTEND p north 13:00 on 14:00",
  ])

  for (line, expected) in [
    ("EXTEND p north 10:00 off 11:00", "OK"),
    ("EXTEND p north 08:00 on 09:00", "OK"),
    ("EXTEND p north 09:00 off 10:00 off 11:00 gap 12:00 on 13:00", "OK"),
    ("EXTEND p north 08:00 on 09:00 gap 10:00 off 11:00", "conflict"),
    ("EXTEND p north 09:00 off 11:00", "conflict"),
    ("EXTEND p north 11:00 off 12:00", "conflict"),
    ("EXTEND p north 13:00 on 14:00 off 15:00", "conflict"),
    ("SCHEDULE p north 08:00 on 09:00 off 10:00", "OK"),
    ("SCHEDULE p north 08:00 on 09:00", "conflict"),
    ("SCHEDULE p north 10:00 off 11:00", "conflict"),
    ("SCHEDULE p north 08:00 on 09:00 off 10:00 off 11:00", "conflict"),
    ("SCHEDULE p north 08:00 on 09:00 off 10:00 off 11:00 gap 12:00 on 13:00 on 14:00", "conflict"),
  ] {
    expect verdict(edit state, line) == expected
    expect ask(edit state, "STATUS p", "blocks") == "5"
  }
}

test "a refused EXTEND is told what's wrong with it" {
  var state = State {}
  send_all(edit state, plan)
  expect send(edit state, "EXTEND p east 09:00 on 10:00")
    == "ERR unknown_zone the zone east has no schedule"
  expect send(edit state, "EXTEND p north 08:59:59 on 10:00")
    == "ERR conflict new blocks can't start before the zone's last one ends, at 2026-03-02T09:00:00Z"
}

// North's schedule ends first. South touches it and the airport, and the washout is five minutes.
fn started_with(request: Str) -> State {
  var state = State {}
  send_all(edit state, [
    "EXPERIMENT x 300 3600",
    "SCHEDULE x north 08:00 off 09:00",
    "SCHEDULE x south 08:00 off 10:00 on 11:00 off 12:00",
    "SCHEDULE x airport 08:00 off 10:00 on 12:00",
    "TOUCH x north south",
    "TOUCH x south airport",
    "START x",
    "REQUEST x t {request}",
  ])

  state
}

test "an EXTEND is refused just if it would change a recorded request's label" {
  for (request, blocks, is_refused) in [
    // In its own zone, an unscheduled trip would be in a block.
    ("09:30 north", "09:30 off 10:00", true),
    ("09:30 north", "09:00 on 09:30:01", true),
    ("09:30 north", "09:00 on 09:30", false),
    ("09:30 north", "09:00 on 09:30 gap 09:30:01 on 10:00", false),
    ("09:30 north", "09:30:01 on 10:00", false),
    ("9999-12-31T23:59:59Z north", "09:00 on 10:00", false),
    ("9999-12-31T23:59:58Z north", "09:00 on 9999-12-31T23:59:59Z", true),
    // A neighbor's included trip would be tainted.
    ("09:30 south", "09:30 on 10:00", true),
    ("09:30 south", "09:00 on 09:25:01", true),
    ("09:30 south", "09:00 on 09:25", false),
    ("09:30 south", "09:30:01 on 10:00", false),
    ("09:30 south", "09:00 off 10:00 on 11:00", false),
    // A neighbor's tainted trip would be included.
    ("10:30 south", "10:25 on 11:00", true),
    ("10:30 south", "10:25:01 on 11:00", false),
    // These are excluded either way, for the same reason.
    ("10:02 south", "09:00 on 13:00", false),
    ("11:30 south", "09:00 on 13:00", false),
    ("12:30 south", "09:00 on 13:00", false),
    // These zones don't touch it.
    ("09:30 airport", "09:00 on 13:00", false),
    ("09:30 moon", "09:00 on 13:00", false),
  ] {
    var state = started_with(request)
    trip = send(edit state, "TRIP x t")
    reply = send(edit state, "EXTEND x north {blocks}")
    if is_refused {
      expect reply == "ERR conflict these blocks would change the label of the trip t, which stands"
      expect ask(edit state, "STATUS x", "blocks") == "6"
    } else {
      expect reply == "OK"
    }

    expect send(edit state, "TRIP x t") == trip
    for id in ["t", "twin"] {
      expect send(edit state, "REQUEST x {id} {request}")
        == "OK {ask(edit state, "TRIP x t", "label")}"
    }
  }
}

test "the latest trip that's in the way is found behind any number that aren't" {
  var state = started_with("09:30 south")
  count = each(0, 1, 50, 51, 52, 53, 200)
  for at in 0..count {
    time = "11:{10 + at / 60}:{(at % 60).zero_pad(2)}"
    send_all(edit state, ["REQUEST x harmless{at} {time} south"])
  }

  line = "EXTEND x north 09:00 on 13:00"
  expect send(edit state, line).contains("the trip t,")
  for (id, time) in [("tainted", "09:40"), ("included", "10:30")] {
    send_all(edit state, ["REQUEST x {id} {time} south"])
    expect send(edit state, line).contains("the trip {id},")
  }
}

test "new blocks that the clock has passed are finished, and a later one makes its period wait" {
  var state = started_with("08:30 north")
  send_all(edit state, ["CLOCK x 12:00", "EXTEND x north 09:00 on 10:00"])
  expect ask(edit state, "SUMMARIES x north 08:00", "blocks.0.start") == `"2026-03-02T09:00:00Z"`
  expect ask(edit state, "ESTIMATE x 00:00 23:00 86400", "ready") == "1"

  send_all(edit state, ["EXTEND x north 12:00 on 13:00"])
  expect ask(edit state, "ESTIMATE x 00:00 23:00 86400", "ready") == "0"
}

// ## Through the server

pub const two_hours = """
  EXPERIMENT m 300 3600
  SCHEDULE m north 08:00 off 09:00 on 10:00
  SCHEDULE m south 08:00 off 09:00 on 10:00
  TOUCH m north south
  START m 2 1
  REQUEST m a 08:10 north
  COMPLETE m a 08:20 1000
  REQUEST m b 09:10 north
  COMPLETE m b 09:20 1200
  CLOCK m 09:30
  """

const two_more_hours = """
  EXTEND m north 10:00 on 11:00 off 12:00
  EXTEND m south 10:00 on 11:30 off 12:00
  """

test "an experiment runs longer, through a restart, repeats and mistakes" with scenarios {
  with_server(() => {
    expect_confirmed("{two_hours}\n{two_more_hours}")
    expect exchange("reader", "STATUS m").contains(`"zones":2,"blocks":8,"borders":1,`)

    // New blocks count like any others.
    expect exchange("feed", "REQUEST m c 10:02 north") == label_reply("10:00", "on")
    expect exchange("feed", "REQUEST m d 11:02 north")
      == label_reply("11:00", "off", "recent_switch")
    expect exchange("feed", "REQUEST m e 11:10 north") == label_reply("11:00", "off", "neighbor")
    expect exchange("feed", "REQUEST m f 11:40 north") == label_reply("11:00", "off")
    expect_confirmed("COMPLETE m c 10:20 1600\nCANCEL m d 11:15\nCANCEL m e 11:15")
    expect_confirmed("COMPLETE m f 11:50 1100\nCLOCK m 12:00")
    expect exchange("reader", "SUMMARIES m").count(`"zone":`) == 8
    expect estimate_values("ESTIMATE m 08:00 12:00 3600")
      == "4 0 [] {four_hours} 2 2 {hourly_interval}"

    // So does a gap before them.
    after_gap = "EXTEND m north 13:00 on 14:00"
    expect_confirmed(after_gap)
    if each(false, true) { scenarios.power_loss() } else { scenarios.send_sigterm() }
    scenarios.start([])
    expect exchange("later", "REQUEST m g 12:30 north").ends_with(`"reason":"unscheduled"}`)
    expect exchange("later", "REQUEST m h 13:02 north")
      == label_reply("13:00", "on", "recent_switch")
    status = exchange("later", "STATUS m")
    expect status.contains(`"blocks":9,`) and status.contains(`"requests":8,"included":4,`)

    again = "{two_hours}\n{two_more_hours}\n{after_gap}"
    expect reply_words(exchange("later", again)) == again.lines().map(_ => Text("OK"))
    expect exchange("later", "STATUS m") == status

    for (line, verdict) in [
      ("EXTEND m north 13:30 off 15:00", "conflict"),
      ("EXTEND m north 13:00 off 14:00", "conflict"),
      ("EXTEND m north 13:00 on 14:00 off 15:00", "conflict"),
      ("EXTEND m north 12:00 off 12:15", "conflict"),
      ("EXTEND m east 14:00 on 15:00", "unknown_zone"),
      ("EXTEND nowhere north 14:00 on 15:00", "unknown_experiment"),
      ("EXTEND m north 14:00 gap 15:00", "bad_schedule"),
      ("EXTEND nowhere north 15:00 on 14:00", "bad_schedule"),
      ("SCHEDULE m east 14:00 on 15:00", "started"),
    ] {
      expect reply_words(exchange("later", line)) == [verdict]
      expect exchange("later", "STATUS m") == status
    }
  })
}

test "a good EXTEND after a rejected one leaves a gap that can't be filled" with scenarios {
  with_server(() => {
    expect_confirmed(village.join("\n"))
    replies = exchange(
      "planner",
      """
        EXTEND x north 10:00 of 11:00
        EXTEND x north 11:00 on 12:00
        EXTEND x north 10:00 off 11:00
        """,
    )
    expect reply_words(replies) == ["bad_schedule", "OK", "conflict"]
    expect replies.ends_with("at 2026-03-02T12:00:00Z")
    expect exchange("reader", "STATUS x").contains(`"blocks":3,`)
    expect exchange("feed", "REQUEST x t 10:30 north").ends_with(`"reason":"unscheduled"}`)
  })
}
