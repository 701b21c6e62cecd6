// Tries the whole server under failures and races. A command's own cases are beside its module.
import runtime
import tasks
import server/scenarios { checkpoint, power_loss, send_sigterm, set_disk_fault, start, write_bytes }
import ./estimates { estimate_values, hourly, three_hours, with_hourly_trips }
import ./extensions { two_hours }
import ./helpers { city, label_reply, mismatch_reply, with_dates }
import ./scenes { exchange, expect_confirmed, reply_words, with_city, with_server }

with scenarios

// ## Failures

const down = "ERR down send this line and those after it again"

const out_of_memory =
  "ERR down the server needs more memory before you send this line and those after it again"

// A simulation can also stop a connection's task, as a lack of memory does.
fn is_down(reply: Str) -> Bool { reply == down or reply == out_of_memory }

test "an experiment survives a power failure" {
  with_server(() => {
    expect exchange("before", "EXPERIMENT x 300 3600") == "OK"
    power_loss()
    start([])
    expect exchange("after", "STATUS x")
      .starts_with(`OK {"washout_seconds":300,"timeout_seconds":3600`)
  })
}

test "a shutdown doesn't wait for an idle client" {
  with_server(() => {
    expect exchange("a", "EXPERIMENT x 300 3600") == "OK"
    since = checkpoint()
    send_sigterm()
    expect since.exit_codes() == [0]
    elapsed_ms = checkpoint().at - since.at
    expect elapsed_ms < 1000
  })
}

test "a request that can't be saved isn't confirmed or counted" {
  with_city(() => {
    set_disk_fault(:full)
    expect reply_words(exchange("feed", "REQUEST x a 09:30 north")) == ["down"]
    expect exchange("reader", "STATUS x").contains(`"requests":0,`)

    set_disk_fault(:ok)
    expect reply_words(exchange("retry", "REQUEST x a 09:30 north")) == ["OK"]
  })
}

test "when memory is short, the first line that needs more is told so, after the earlier replies" {
  with_city(() => {
    runtime.simulate_memory_shortage(true)
    earlier = List.filled(each(0..6), Text("START x"))
    line = each("REQUEST x a 09:30 north", "EXTEND x north 11:00 on 12:00", "EXPERIMENT y 0 1")
    stream = with_dates((earlier + [line, "START x"]).join("\n"))

    reply = write_bytes("feed", "{stream}\n", 1s)
    text = reply.bytes().utf8_lossy()
    expect reply_words(text) == earlier.map(_ => Text("OK")) + ["down"]
    expect text.contains("memory") and reply.is_closed()
  })
}

// Sending the rejected DISCARD again would remove the plan that was confirmed after it.
test "ERR down doesn't ask for a line that was rejected" {
  with_server(() => {
    expect reply_words(exchange("planner", "DISCARD x\n{city[0]}")) == ["unknown_experiment", "OK"]
    set_disk_fault(:full)
    expect exchange("planner", city[1]) == down
  })
}

// This runs many times, with a crash, a power loss, a full disk or a failed sync at each step.
test "whatever fails, a confirmed request is kept, and sending it again counts it once" {
  with_city(() => {
    stream = "REQUEST x a 09:30 north\nCOMPLETE x a 09:40 900\nCLOCK x 10:00"
    replies = simulate(() => exchange("feed", stream))
    if replies.starts_with("OK") { expect reply_words(exchange("reader", "TRIP x a")) == ["OK"] }

    expect reply_words(exchange("retry", stream)) == ["OK", "OK", "OK"]
    expect exchange("reader", "STATUS x").contains(`"requests":1,`)
    expect exchange("reader", "COMPARE x").contains(`"fare_per_request":{"on":900.000000,`)
  })
}

test "whatever fails, sending just the lines that had no OK gives an unbroken run's answers" {
  set_time_limit(120s)
  with_server(() => {
    events: List<Str> = [
      "PICKUP x a 09:32",
      "REQUEST x a 09:30 north",
      "COMPLETE x a 09:40 900",
      "REQUEST x open 09:55 south",
      "REQUEST x tainted 10:01 south",
      "CLOCK x 10:05",
    ]

    // Each part is sent when the one before it has been confirmed.
    lines = city + events
    confirmed = simulate(() => {
      var count = 0
      for part in lines.chunks(4) {
        oks = reply_words(exchange("feed", part.join("\n"))).count(verdict => verdict == "OK")
        count += oks
        if oks < part.size { break }
      }

      count
    })

    for line in lines[confirmed..] { expect reply_words(exchange("retry", line)) == ["OK"] }

    var unbroken = helpers.city_after(events)
    for query in ["STATUS x", "TRIPS x", "SUMMARIES x", "COMPARE x"] {
      expect exchange("reader", query) == helpers.send(edit unbroken, query)
    }
  })
}

test "whatever fails among rejected lines, doing as ERR down says gives an unbroken run's answers" {
  set_time_limit(120s)
  with_server(() => {
    // These are all rejected here, but each would do something if it were sent again later.
    rejected: List<Str> = ["DISCARD x", "TOUCH x north airport", "START x", "CLOCK x 23:00"]
    expect reply_words(exchange("feed", rejected.join("\n")))
      == rejected.map(_ => Text("unknown_experiment"))

    request: List<Str> = ["REQUEST x a 09:30 north"]
    lines = city[..4] + ["TOUCH x north moon"] + city[4..] + ["DISCARD x"] + request
    answered = simulate(() => {
      var count = 0
      for part in lines.chunks(6) {
        replies = exchange("feed", part.join("\n"))
        if replies.contains("ERR down") { expect is_down(replies.cut_last('\n').1 else replies) }
        verdict_count = replies.lines().count(reply => not is_down(reply))
        count += verdict_count
        if verdict_count < part.size { break }
      }

      count
    })

    for line in lines[answered..] { expect not is_down(exchange("retry", line)) }

    var unbroken = helpers.city_after(request)
    for query in ["STATUS x", "TRIPS x"] {
      expect exchange("reader", query) == helpers.send(edit unbroken, query)
    }
  })
}

// The server can't tell such a line from one that was meant, so README.md warns of it.
test "a line that came too early takes effect if it's sent again after its reply was lost" {
  with_server(() => {
    lines = "START x\n{city[..2].join("\n")}"
    expect reply_words(exchange("lost", lines)) == ["unknown_experiment", "OK", "OK"]
    expect reply_words(exchange("retry", lines)) == ["OK", "OK", "OK"]
    expect exchange("reader", "STATUS x")
      .contains(`"zones":1,"blocks":3,"borders":0,"started":true`)
  })
}

test "a plan's rejected lines leave no trace in the change that's saved with them" {
  with_server(() => {
    rejected: List<Str> = [
      "EXPERIMENT x 0 1",
      "SCHEDULE x north 08:00 on 12:00",
      "TOUCH x north moon",
      "TOUCH x moon north",
      "CLOCK x 23:00",
    ]
    too_late: List<Str> = ["SCHEDULE x moon 08:00 on 09:00", "TOUCH x north airport", "DISCARD x"]
    replies = exchange("planner", (city[..5] + rejected + city[5..] + too_late).join("\n"))
    expect reply_words(replies).join(" ")
      == "OK OK OK OK OK conflict conflict unknown_zone unknown_zone not_started "
        + "OK started started started"

    power_loss()
    start([])
    var plain = helpers.city_after([])
    for line in ["STATUS x", "REQUEST x a 09:30 north", "CLOCK x 23:00", "SUMMARIES x"] {
      expect exchange("reader", line) == helpers.send(edit plain, line)
    }
  })
}

// ## Races

test "feeds that race with the same trip have it counted once" {
  with_city(() => {
    lines: List<Str> = [
      "REQUEST x a 09:30 north",
      "REQUEST x a 09:30 north",
      "COMPLETE x a 09:40 900",
      "CLOCK x 10:00",
    ]
    replies = simulate(only: [], () => tasks.map_index(4, i => exchange("feed-{i}", lines[i])))
    expect reply_words(replies.join("\n")) == ["OK", "OK", "OK", "OK"]
    expect exchange("reader", "STATUS x").contains(`"requests":1,`)
    expect exchange("reader", "COMPARE x").contains(`"fare_per_request":{"on":900.000000,`)
  })
}

test "when two feeds disagree about a request at once, only one is believed" {
  with_city(() => {
    replies = simulate(only: [], () => {
      tasks.map_index(2, i => exchange("feed-{i}", "REQUEST x a 09:3{i} north"))
    })

    expect reply_words(replies.join("\n")).sorted() == ["OK", "conflict"]
  })
}

test "when TOUCH races with START and a request, the label follows the plan that was confirmed" {
  with_server(() => {
    expect reply_words(exchange("planner", city[..4].join("\n"))) == ["OK", "OK", "OK", "OK"]
    lines: List<Str> = ["TOUCH x north south", "START x", "REQUEST x a 10:30 north"]
    replies = simulate(only: [], () => tasks.map_index(3, i => exchange("client-{i}", lines[i])))
    expect reply_words(replies[0]) is ["OK"] | ["started"]

    label = exchange("reader", lines[2])
    expect label.ends_with(
      if replies[0] == "OK" { `"reason":"neighbor"}` } else { `"reason":null}` }
    )
    expect replies[2] == label or reply_words(replies[2]) == ["not_started"]
    expect exchange("reader", "STATUS x").contains(`"requests":1,`)
  })
}

test "a START with numbers that races with the rest of its plan only starts all of it" {
  with_server(() => {
    expect reply_words(exchange("planner", city[..3].join("\n"))) == ["OK", "OK", "OK"]
    lines: List<Str> = [city[3], city[4], "START x 3 1"]
    replies = simulate(only: [], () => tasks.map_index(3, i => exchange("client-{i}", lines[i])))
    expect replies[0] == "OK" and replies[1] == "OK"

    has_started = replies[2] == "OK"
    expect has_started
      or [mismatch_reply(2, 0), mismatch_reply(2, 1), mismatch_reply(3, 0)].has(replies[2])
    expect exchange("reader", "STATUS x")
      .contains(`"zones":3,"blocks":8,"borders":1,"started":` + "{has_started}")
  })
}

test "an ESTIMATE that races with a late request sees all of it or none" {
  with_hourly_trips(() => {
    expect_confirmed("CLOCK s 12:00")
    before = exchange("reader", hourly)
    lines: List<Str> = [hourly, "REQUEST s late 11:50 south", hourly]
    replies = simulate(only: [], () => tasks.map_index(3, i => exchange("client-{i}", lines[i])))
    expect estimate_values(hourly) == three_hours

    after = exchange("reader", hourly)
    for reply in [replies[0], replies[2]] { expect reply == before or reply == after }
  })
}

test "when EXTEND races with a request, the label follows the plan that was confirmed" {
  with_server(() => {
    expect_confirmed("{two_hours}\nEXTEND m south 10:00 off 11:00")
    zone = each("north", "south")
    lines: List<Text> = ["EXTEND m north 10:00 on 11:00", "REQUEST m c 10:30 {zone}"]
    replies = simulate(only: [], () => tasks.map_index(2, i => exchange("client-{i}", lines[i])))
    is_tainted = replies[1].ends_with(`"reason":"neighbor"}`)
    expect reply_words(replies[0]) == [if is_tainted { "OK" } else { "conflict" }]
    expect exchange("reader", "REQUEST m twin 10:30 {zone}") == replies[1]
  })
}

test "whatever fails, an EXTEND adds all of its blocks or none, and only once" {
  with_server(() => {
    expect_confirmed(two_hours)
    line = "EXTEND m north 10:00 on 11:00 off 12:00"
    reply = simulate(() => exchange("planner", line))
    status = exchange("reader", "STATUS m")
    expect status.contains(`"blocks":6,`) or (reply != "OK" and status.contains(`"blocks":4,`))

    expect exchange("retry", line) == "OK"
    expect exchange("reader", "STATUS m").contains(`"blocks":6,`)
  })
}
