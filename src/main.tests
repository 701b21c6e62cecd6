// These tests run the real main on a simulated network, disk and clock.
import random
import runtime
import tasks
import server/scenarios { checkpoint, power_loss, send_sigterm, set_disk_fault, start, write_bytes }
import ./estimates { estimate_values, hourly, three_hours, with_hourly_trips }
import ./extensions { two_hours }
import ./helpers { city, label_reply, mismatch_reply, with_dates }
import ./scenes { exchange, expect_confirmed, reply_words, with_city, with_server }

with scenarios

const down = "ERR down send this line and those after it again"

const out_of_memory =
  "ERR down the server needs more memory before you send this line and those after it again"

// A simulation can also stop a connection's task, as a lack of memory does.
fn is_down(reply: Str) -> Bool { reply == down or reply == out_of_memory }

test "an experiment survives a power failure" {
  with_server(() => {
    expect exchange("before", "EXPERIMENT x 300 3600") == "OK"
    power_loss()
    start([])
    expect exchange("after", "STATUS x")
      .starts_with(`OK {"washout_seconds":300,"timeout_seconds":3600`)
  })
}

test "a blank line is skipped, and a rejected one leaves the connection open" {
  with_server(() => {
    expect write_bytes("a", "\r\n  \nSTATUS x\r\nEXPERIMENT x 0 1\r\nEXPERIMENT y 0 1\r\n", 1s)
        .bytes()
      == "ERR unknown_experiment there is no such experiment\nOK\nOK\n"
  })
}

test "a line that isn't a command closes the connection, and the lines after it aren't run" {
  with_server(() => {
    reply = write_bytes("stranger", "EXPERIMENT a 0 1\nHELLO\nEXPERIMENT b 0 1\n", 1s)
    expect reply.bytes() == "OK\nERR unknown_command there is no such command\n"
    expect reply.is_closed()
    expect exchange("client", "STATUS b").starts_with("ERR unknown_experiment")
  })
}

test "a shutdown doesn't wait for an idle client" {
  with_server(() => {
    expect exchange("a", "EXPERIMENT x 300 3600") == "OK"
    since = checkpoint()
    send_sigterm()
    expect since.exit_codes() == [0]
    elapsed_ms = checkpoint().at - since.at
    expect elapsed_ms < 1000
  })
}

test "lines that are sent together are answered in order, and one's rejection spares the others" {
  with_city(() => {
    replies = exchange(
      "feed",
      """
        REQUEST x a 09:30 north
        REQUEST x a 09:31 north
        PICKUP x a 09:32
        PICKUP x a soon
        TRIP x b
        REQUEST x b 09:40 south

        STATUS x
        """,
    )
    expect reply_words(replies) == ["OK", "conflict", "OK", "bad_time", "unknown_trip", "OK", "OK"]
    expect replies.contains(`"requests":2`)
  })
}

// Every command and query, without its experiment's name.
const samples: List<(Str, Str)> = [
  ("EXPERIMENT", "300 1800"),
  ("SCHEDULE", "north 08:00 on 09:00 gap 09:10 off 11:00"),
  ("SCHEDULE", "south 08:00 on 11:00"),
  ("EXTEND", "north 11:00 on 12:00"),
  ("TOUCH", "north south"),
  ("START", ""),
  ("START", "2 1"),
  ("DISCARD", ""),
  ("REQUEST", "a 09:30 north"),
  ("REQUEST", "b 2026-03-02T10:30:00.25+01:00 south"),
  ("PICKUP", "a 09:32"),
  ("CANCEL", "b 09:33"),
  ("COMPLETE", "a 09:40 900"),
  ("CLOCK", "11:00"),
  ("REWIND", "09:35"),
  ("STATUS", ""),
  ("TRIP", "a"),
  ("TRIPS", "a"),
  ("SUMMARIES", "north 08:00"),
  ("COMPARE", ""),
  ("ESTIMATE", "08:00 11:00 3600 north south"),
]

// One line in four has a byte of its arguments replaced, by anything but a line ending.
fn random_line(edit rng: random.Rng) -> Text {
  (verb, sample) = samples[rng.below(samples.size)]
  var arguments = with_dates(sample).into_bytes()
  if not arguments.is_empty() and rng.below(4) == 0 {
    arguments[rng.below(arguments.size)] = u8.wrap(Int('\n') + 1 + rng.below(255))
  }

  "{verb} {["x", "y"][rng.below(2)]} {arguments.utf8_lossy()}"
}

test "a stream gets the replies that its lines would get one by one, however it's split" (
  seed: u32,
) {
  set_time_limit(120s)
  var rng = random.new(seed), state = helpers.city_after([]), stream = "", expected = ""
  for _ in 0..60 {
    line = random_line(edit rng)
    stream.add(line + ["\n", "\n", "\r\n", "\n \n"][rng.below(4)])
    expected.add("{helpers.send(edit state, line)}\n")
  }

  piece_size = 20 + rng.below(stream.size)
  with_city(() => {
    var replies = List<u8>()
    for piece in stream.bytes.chunks(piece_size) {
      replies.extend(write_bytes("feed", piece, 1s).bytes())
    }

    expect replies.utf8_lossy() == expected
  })
}

test "a reply isn't held back while a later line is slow" {
  with_city(() => {
    set_disk_fault(:slow(1s))
    (first, verdict) = each(("STATUS x", "OK"), ("PICKUP x a soon", "bad_time"))
    expect reply_words(exchange("feed", "{first}\nREQUEST x a 09:30 north")) == [verdict]
  })
}

test "a line that has only partly arrived isn't run" {
  with_city(() => {
    partial = with_dates("REQUEST x a 09:30 north\nCOMPLETE x a 09:40 12")
    expect reply_words(write_bytes("feed", partial, 1s).bytes().utf8_lossy()) == ["OK"]
    expect exchange("feed", "50") == "OK"
    expect exchange("feed", "TRIP x a").contains(`"fare":1250`)
  })
}

test "a quiet feed may pause in the middle of a line" {
  with_server(() => {
    expect_confirmed("EXPERIMENT q 0 60\nSCHEDULE q north 08:00 on 09:00\nSTART q 1 0")
    expect write_bytes("feed", with_dates("REQUEST q t 08:10 nor"), 1s).bytes() == ""
    scenarios.wait(90s)
    expect exchange("feed", "th") == label_reply("08:00", "on")
    expect exchange("feed", "STATUS q").contains(`"requests":1,`)
  })
}

test "a line is run just if it arrives within an hour, wherever it pauses" {
  set_time_limit(120s)
  with_city(() => {
    line = "{with_dates("REQUEST x a 09:30 north")}\r\n"
    cut = each(1, line.size - 2)
    (first_pause, second_pause) = each((1s, 59m), (29m, 30m), (31m, 30m), (1s, 61m))

    // The time that it was idle beforehand doesn't count.
    if each(false, true) {
      expect_confirmed("STATUS x")
      scenarios.wait(50m, jumps: 10)
    }

    _ = write_bytes("feed", line[..cut], 1s)
    scenarios.wait(first_pause, jumps: 10)
    _ = write_bytes("feed", line[cut..cut + 1], 1s)
    scenarios.wait(second_pause, jumps: 10)

    silence = write_bytes("feed", "", 1s)
    is_in_time = first_pause + second_pause < 1h
    expect silence.bytes() == "" and silence.is_closed() == not is_in_time
    if is_in_time {
      expect write_bytes("feed", line[cut + 1..], 1s).bytes().starts_with("OK")
    }

    expect reply_words(exchange("reader", "TRIP x a"))
      == [if is_in_time { "OK" } else { "unknown_trip" }]
  })
}

test "feeds that race with the same trip have it counted once" {
  with_city(() => {
    lines: List<Str> = [
      "REQUEST x a 09:30 north",
      "REQUEST x a 09:30 north",
      "COMPLETE x a 09:40 900",
      "CLOCK x 10:00",
    ]
    replies = simulate(only: [], () => tasks.map_index(4, i => exchange("feed-{i}", lines[i])))
    expect reply_words(replies.join("\n")) == ["OK", "OK", "OK", "OK"]
    expect exchange("reader", "STATUS x").contains(`"requests":1,`)
    expect exchange("reader", "COMPARE x").contains(`"fare_per_request":{"on":900.000000,`)
  })
}

test "when two feeds disagree about a request at once, only one is believed" {
  with_city(() => {
    replies = simulate(only: [], () => {
      tasks.map_index(2, i => exchange("feed-{i}", "REQUEST x a 09:3{i} north"))
    })

    expect reply_words(replies.join("\n")).sorted() == ["OK", "conflict"]
  })
}

test "a request that can't be saved isn't confirmed or counted" {
  with_city(() => {
    set_disk_fault(:full)
    expect reply_words(exchange("feed", "REQUEST x a 09:30 north")) == ["down"]
    expect exchange("reader", "STATUS x").contains(`"requests":0,`)

    set_disk_fault(:ok)
    expect reply_words(exchange("retry", "REQUEST x a 09:30 north")) == ["OK"]
  })
}

test "when memory is short, the first line that needs more is told so, after the earlier replies" {
  with_city(() => {
    runtime.simulate_memory_shortage(true)
    earlier = List.filled(each(0..6), Text("START x"))
    line = each("REQUEST x a 09:30 north", "EXTEND x north 11:00 on 12:00", "EXPERIMENT y 0 1")
    stream = with_dates((earlier + [line, "START x"]).join("\n"))

    reply = write_bytes("feed", "{stream}\n", 1s)
    text = reply.bytes().utf8_lossy()
    expect reply_words(text) == earlier.map(_ => Text("OK")) + ["down"]
    expect text.contains("memory") and reply.is_closed()
  })
}

// Sending the rejected DISCARD again would remove the plan that was confirmed after it.
test "ERR down doesn't ask for a line that was rejected" {
  with_server(() => {
    expect reply_words(exchange("planner", "DISCARD x\n{city[0]}")) == ["unknown_experiment", "OK"]
    set_disk_fault(:full)
    expect exchange("planner", city[1]) == down
  })
}

// This runs many times, with a crash, a power loss, a full disk or a failed sync at each step.
test "whatever fails, a confirmed request is kept, and sending it again counts it once" {
  with_city(() => {
    stream = "REQUEST x a 09:30 north\nCOMPLETE x a 09:40 900\nCLOCK x 10:00"
    replies = simulate(() => exchange("feed", stream))
    if replies.starts_with("OK") { expect reply_words(exchange("reader", "TRIP x a")) == ["OK"] }

    expect reply_words(exchange("retry", stream)) == ["OK", "OK", "OK"]
    expect exchange("reader", "STATUS x").contains(`"requests":1,`)
    expect exchange("reader", "COMPARE x").contains(`"fare_per_request":{"on":900.000000,`)
  })
}

test "whatever fails, sending just the lines that had no OK gives an unbroken run's answers" {
  set_time_limit(120s)
  with_server(() => {
    events: List<Str> = [
      "PICKUP x a 09:32",
      "REQUEST x a 09:30 north",
      "COMPLETE x a 09:40 900",
      "REQUEST x open 09:55 south",
      "REQUEST x tainted 10:01 south",
      "CLOCK x 10:05",
    ]

    // Each part is sent when the one before it has been confirmed.
    lines = city + events
    confirmed = simulate(() => {
      var count = 0
      for part in lines.chunks(4) {
        oks = reply_words(exchange("feed", part.join("\n"))).count(verdict => verdict == "OK")
        count += oks
        if oks < part.size { break }
      }

      count
    })

    for line in lines[confirmed..] { expect reply_words(exchange("retry", line)) == ["OK"] }

    var unbroken = helpers.city_after(events)
    for query in ["STATUS x", "TRIPS x", "SUMMARIES x", "COMPARE x"] {
      expect exchange("reader", query) == helpers.send(edit unbroken, query)
    }
  })
}

test "whatever fails among rejected lines, doing as ERR down says gives an unbroken run's answers" {
  set_time_limit(120s)
  with_server(() => {
    // These are all rejected here, but each would do something if it were sent again later.
    rejected: List<Str> = ["DISCARD x", "TOUCH x north airport", "START x", "CLOCK x 23:00"]
    expect reply_words(exchange("feed", rejected.join("\n")))
      == rejected.map(_ => Text("unknown_experiment"))

    request: List<Str> = ["REQUEST x a 09:30 north"]
    lines = city[..4] + ["TOUCH x north moon"] + city[4..] + ["DISCARD x"] + request
    answered = simulate(() => {
      var count = 0
      for part in lines.chunks(6) {
        replies = exchange("feed", part.join("\n"))
        if replies.contains("ERR down") { expect is_down(replies.cut_last('\n').1 else replies) }
        verdict_count = replies.lines().count(reply => not is_down(reply))
        count += verdict_count
        if verdict_count < part.size { break }
      }

      count
    })

    for line in lines[answered..] { expect not is_down(exchange("retry", line)) }

    var unbroken = helpers.city_after(request)
    for query in ["STATUS x", "TRIPS x"] {
      expect exchange("reader", query) == helpers.send(edit unbroken, query)
    }
  })
}

// The server can't tell such a line from one that was meant, so README.md warns of it.
test "a line that came too early takes effect if it's sent again after its reply was lost" {
  with_server(() => {
    lines = "START x\n{city[..2].join("\n")}"
    expect reply_words(exchange("lost", lines)) == ["unknown_experiment", "OK", "OK"]
    expect reply_words(exchange("retry", lines)) == ["OK", "OK", "OK"]
    expect exchange("reader", "STATUS x")
      .contains(`"zones":1,"blocks":3,"borders":0,"started":true`)
  })
}

test "a plan's rejected lines leave no trace in the change that's saved with them" {
  with_server(() => {
    rejected: List<Str> = [
      "EXPERIMENT x 0 1",
      "SCHEDULE x north 08:00 on 12:00",
      "TOUCH x north moon",
      "TOUCH x moon north",
      "CLOCK x 23:00",
    ]
    too_late: List<Str> = ["SCHEDULE x moon 08:00 on 09:00", "TOUCH x north airport", "DISCARD x"]
    replies = exchange("planner", (city[..5] + rejected + city[5..] + too_late).join("\n"))
    expect reply_words(replies).join(" ")
      == "OK OK OK OK OK conflict conflict unknown_zone unknown_zone not_started "
        + "OK started started started"

    power_loss()
    start([])
    var plain = helpers.city_after([])
    for line in ["STATUS x", "REQUEST x a 09:30 north", "CLOCK x 23:00", "SUMMARIES x"] {
      expect exchange("reader", line) == helpers.send(edit plain, line)
    }
  })
}

test "when TOUCH races with START and a request, the label follows the plan that was confirmed" {
  with_server(() => {
    expect reply_words(exchange("planner", city[..4].join("\n"))) == ["OK", "OK", "OK", "OK"]
    lines: List<Str> = ["TOUCH x north south", "START x", "REQUEST x a 10:30 north"]
    replies = simulate(only: [], () => tasks.map_index(3, i => exchange("client-{i}", lines[i])))
    expect reply_words(replies[0]) is ["OK"] | ["started"]

    label = exchange("reader", lines[2])
    expect label.ends_with(
      if replies[0] == "OK" { `"reason":"neighbor"}` } else { `"reason":null}` }
    )
    expect replies[2] == label or reply_words(replies[2]) == ["not_started"]
    expect exchange("reader", "STATUS x").contains(`"requests":1,`)
  })
}

test "a START with numbers that races with the rest of its plan only starts all of it" {
  with_server(() => {
    expect reply_words(exchange("planner", city[..3].join("\n"))) == ["OK", "OK", "OK"]
    lines: List<Str> = [city[3], city[4], "START x 3 1"]
    replies = simulate(only: [], () => tasks.map_index(3, i => exchange("client-{i}", lines[i])))
    expect replies[0] == "OK" and replies[1] == "OK"

    has_started = replies[2] == "OK"
    expect has_started
      or [mismatch_reply(2, 0), mismatch_reply(2, 1), mismatch_reply(3, 0)].has(replies[2])
    expect exchange("reader", "STATUS x")
      .contains(`"zones":3,"blocks":8,"borders":1,"started":` + "{has_started}")
  })
}

test "an ESTIMATE that races with a late request sees all of it or none" {
  with_hourly_trips(() => {
    expect_confirmed("CLOCK s 12:00")
    before = exchange("reader", hourly)
    lines: List<Str> = [hourly, "REQUEST s late 11:50 south", hourly]
    replies = simulate(only: [], () => tasks.map_index(3, i => exchange("client-{i}", lines[i])))
    expect estimate_values(hourly) == three_hours

    after = exchange("reader", hourly)
    for reply in [replies[0], replies[2]] { expect reply == before or reply == after }
  })
}

test "when EXTEND races with a request, the label follows the plan that was confirmed" {
  with_server(() => {
    expect_confirmed("{two_hours}\nEXTEND m south 10:00 off 11:00")
    zone = each("north", "south")
    lines: List<Text> = ["EXTEND m north 10:00 on 11:00", "REQUEST m c 10:30 {zone}"]
    replies = simulate(only: [], () => tasks.map_index(2, i => exchange("client-{i}", lines[i])))
    is_tainted = replies[1].ends_with(`"reason":"neighbor"}`)
    expect reply_words(replies[0]) == [if is_tainted { "OK" } else { "conflict" }]
    expect exchange("reader", "REQUEST m twin 10:30 {zone}") == replies[1]
  })
}

test "whatever fails, an EXTEND adds all of its blocks or none, and only once" {
  with_server(() => {
    expect_confirmed(two_hours)
    line = "EXTEND m north 10:00 on 11:00 off 12:00"
    reply = simulate(() => exchange("planner", line))
    status = exchange("reader", "STATUS m")
    expect status.contains(`"blocks":6,`) or (reply != "OK" and status.contains(`"blocks":4,`))

    expect exchange("retry", line) == "OK"
    expect exchange("reader", "STATUS m").contains(`"blocks":6,`)
  })
}
