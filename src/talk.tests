import random
import server/scenarios { set_disk_fault, write_bytes }
import ./helpers { label_reply, with_dates }
import ./scenes { exchange, expect_confirmed, reply_words, with_city, with_server }

with scenarios

test "a blank line is skipped, and a rejected one leaves the connection open" {
  with_server(() => {
    expect write_bytes("a", "\r\n  \nSTATUS x\r\nEXPERIMENT x 0 1\r\nEXPERIMENT y 0 1\r\n", 1s)
        .bytes()
      == "ERR unknown_experiment there is no such experiment\nOK\nOK\n"
  })
}

test "a line that isn't a command closes the connection, and the lines after it aren't run" {
  with_server(() => {
    reply = write_bytes("stranger", "EXPERIMENT a 0 1\nHELLO\nEXPERIMENT b 0 1\n", 1s)
    expect reply.bytes() == "OK\nERR unknown_command there is no such command\n"
    expect reply.is_closed()
    expect exchange("client", "STATUS b").starts_with("ERR unknown_experiment")
  })
}

test "lines that are sent together are answered in order, and one's rejection spares the others" {
  with_city(() => {
    replies = exchange(
      "feed",
      """
        REQUEST x a 09:30 north
        REQUEST x a 09:31 north
        PICKUP x a 09:32
        PICKUP x a soon
        TRIP x b
        REQUEST x b 09:40 south

        STATUS x
        """,
    )
    expect reply_words(replies) == ["OK", "conflict", "OK", "bad_time", "unknown_trip", "OK", "OK"]
    expect replies.contains(`"requests":2`)
  })
}

// Every command and query, without its experiment's name.
const samples: List<(Str, Str)> = [
  ("EXPERIMENT", "300 1800"),
  ("SCHEDULE", "north 08:00 on 09:00 gap 09:10 off 11:00"),
  ("SCHEDULE", "south 08:00 on 11:00"),
  ("EXTEND", "north 11:00 on 12:00"),
  ("TOUCH", "north south"),
  ("START", ""),
  ("START", "2 1"),
  ("DISCARD", ""),
  ("REQUEST", "a 09:30 north"),
  ("REQUEST", "b 2026-03-02T10:30:00.25+01:00 south"),
  ("PICKUP", "a 09:32"),
  ("CANCEL", "b 09:33"),
  ("COMPLETE", "a 09:40 900"),
  ("CLOCK", "11:00"),
  ("REWIND", "09:35"),
  ("STATUS", ""),
  ("TRIP", "a"),
  ("TRIPS", "a"),
  ("SUMMARIES", "north 08:00"),
  ("COMPARE", ""),
  ("ESTIMATE", "08:00 11:00 3600 north south"),
]

// One line in four has a byte of its arguments replaced, by anything but a line ending.
fn random_line(edit rng: random.Rng) -> Text {
  (verb, sample) = samples[rng.below(samples.size)]
  var arguments = with_dates(sample).into_bytes()
  if not arguments.is_empty() and rng.below(4) == 0 {
    arguments[rng.below(arguments.size)] = u8.wrap(Int('\n') + 1 + rng.below(255))
  }

  "{verb} {["x", "y"][rng.below(2)]} {arguments.utf8_lossy()}"
}

test "a stream gets the replies that its lines would get one by one, however it's split" (
  seed: u32,
) {
  set_time_limit(120s)
  var rng = random.new(seed), state = helpers.city_after([]), stream = "", expected = ""
  for _ in 0..60 {
    line = random_line(edit rng)
    stream.add(line + ["\n", "\n", "\r\n", "\n \n"][rng.below(4)])
    expected.add("{helpers.send(edit state, line)}\n")
  }

  piece_size = 20 + rng.below(stream.size)
  with_city(() => {
    var replies = List<u8>()
    for piece in stream.bytes.chunks(piece_size) {
      replies.extend(write_bytes("feed", piece, 1s).bytes())
    }

    expect replies.utf8_lossy() == expected
  })
}

test "a reply isn't held back while a later line is slow" {
  with_city(() => {
    set_disk_fault(:slow(1s))
    (first, verdict) = each(("STATUS x", "OK"), ("PICKUP x a soon", "bad_time"))
    expect reply_words(exchange("feed", "{first}\nREQUEST x a 09:30 north")) == [verdict]
  })
}

test "a line that has only partly arrived isn't run" {
  with_city(() => {
    partial = with_dates("REQUEST x a 09:30 north\nCOMPLETE x a 09:40 12")
    expect reply_words(write_bytes("feed", partial, 1s).bytes().utf8_lossy()) == ["OK"]
    expect exchange("feed", "50") == "OK"
    expect exchange("feed", "TRIP x a").contains(`"fare":1250`)
  })
}

test "a quiet feed may pause in the middle of a line" {
  with_server(() => {
    expect_confirmed("EXPERIMENT q 0 60\nSCHEDULE q north 08:00 on 09:00\nSTART q 1 0")
    expect write_bytes("feed", with_dates("REQUEST q t 08:10 nor"), 1s).bytes() == ""
    scenarios.wait(90s)
    expect exchange("feed", "th") == label_reply("08:00", "on")
    expect exchange("feed", "STATUS q").contains(`"requests":1,`)
  })
}

test "a line is run just if it arrives within an hour, wherever it pauses" {
  set_time_limit(120s)
  with_city(() => {
    line = "{with_dates("REQUEST x a 09:30 north")}\r\n"
    cut = each(1, line.size - 2)
    (first_pause, second_pause) = each((1s, 59m), (29m, 30m), (31m, 30m), (1s, 61m))

    // The time that it was idle beforehand doesn't count.
    if each(false, true) {
      expect_confirmed("STATUS x")
      scenarios.wait(50m, jumps: 10)
    }

    _ = write_bytes("feed", line[..cut], 1s)
    scenarios.wait(first_pause, jumps: 10)
    _ = write_bytes("feed", line[cut..cut + 1], 1s)
    scenarios.wait(second_pause, jumps: 10)

    silence = write_bytes("feed", "", 1s)
    is_in_time = first_pause + second_pause < 1h
    expect silence.bytes() == "" and silence.is_closed() == not is_in_time
    if is_in_time {
      expect write_bytes("feed", line[cut + 1..], 1s).bytes().starts_with("OK")
    }

    expect reply_words(exchange("reader", "TRIP x a"))
      == [if is_in_time { "OK" } else { "unknown_trip" }]
  })
}
