import server/scenarios
import ./helpers { ask, label_reply, mismatch_reply, send, send_all, verdict }
import ./scenes { exchange, expect_confirmed, reply_words, with_server }

const plan: List<Str> = [
  "EXPERIMENT x 300 3600",
  "SCHEDULE x a 08:00 on 09:00 off 10:00 gap 12:00 on 13:00",
  "SCHEDULE x b 08:00 off 10:00",
  "SCHEDULE x c 08:00 on 10:00",
  "TOUCH x a b",
]

test "an experiment can be sent again, but not changed" {
  var state = State {}
  send_all(edit state, ["EXPERIMENT x 300 3600", "EXPERIMENT x 300 3600", "EXPERIMENT y 0 1"])
  expect verdict(edit state, "EXPERIMENT x 301 3600") == "conflict"
  expect verdict(edit state, "EXPERIMENT x 300 3601") == "conflict"
}

test "a plan is checked as it's built" {
  var state = State {}
  expect verdict(edit state, "SCHEDULE x a 08:00 on 09:00") == "unknown_experiment"
  send_all(edit state, ["EXPERIMENT x 300 3600"])
  expect verdict(edit state, "START x") == "no_zones"

  send_all(edit state, plan)
  expect verdict(edit state, "SCHEDULE x b 08:00 on 10:00") == "conflict"
  expect verdict(edit state, "TOUCH x a a") == "same_zone"
  expect verdict(edit state, "TOUCH x a typo") == "unknown_zone"
  expect verdict(edit state, "TOUCH x typo a") == "unknown_zone"
  expect send(edit state, "STATUS x").contains(`"zones":3,"blocks":5,"borders":1,"started":false`)
  expect state.neighbors_of("x", "a") == ["b"] and state.neighbors_of("x", "b") == ["a"]
}

test "a started plan can be sent again, but not changed" {
  var state = State {}
  for _ in 0..2 { send_all(edit state, plan + ["TOUCH x b a", "START x"]) }

  for line in ["SCHEDULE x d 08:00 on 09:00", "TOUCH x a c", "DISCARD x"] {
    expect verdict(edit state, line) == "started"
  }

  expect send(edit state, "STATUS x").contains(`"zones":3,"blocks":5,"borders":1,"started":true`)
}

test "a discarded plan leaves nothing behind, and other experiments alone" {
  var state = State {}
  send_all(edit state, plan + ["EXPERIMENT xy 0 1", "SCHEDULE xy a 08:00 on 09:00", "DISCARD x"])
  expect verdict(edit state, "STATUS x") == "unknown_experiment"
  expect state.schedules.all().keys() == [("xy", "a")]
  expect state.neighbors.size() == 0
}

test "a border counts once, and only in its own plan" {
  var state = State {}
  for line in plan { send_all(edit state, [line, line.replace(" x ", " xy ")]) }
  send_all(edit state, ["TOUCH x a b", "TOUCH x b a", "TOUCH x c b", "TOUCH x a c"])
  expect ask(edit state, "STATUS x", "borders") == "3"

  send_all(edit state, ["DISCARD x"] + plan[..4])
  expect ask(edit state, "STATUS x", "borders") == "0"
  expect ask(edit state, "STATUS xy", "borders") == "1"
}

test "a START with numbers needs both to be exact, whether or not the experiment has started" {
  var state = State {}
  send_all(edit state, plan)
  if each(false, true) { send_all(edit state, ["START x"]) }

  before = send(edit state, "STATUS x")
  line = "START x {each(0, 1, 2, 3, 4, 5, 1_000_000)} {each(0, 1, 2, 3, 1_000_000)}"
  if line == "START x 3 1" {
    expect send(edit state, line) == "OK"
    expect send(edit state, "STATUS x") == before.replace(`"started":false`, `"started":true`)
  } else {
    expect send(edit state, line) == "ERR plan_mismatch the plan has zones=3 borders=1"
    expect send(edit state, "STATUS x") == before
  }
}

test "a plan can be discarded after its START is refused" {
  var state = State {}
  send_all(edit state, plan)
  expect verdict(edit state, "START x 3 2") == "plan_mismatch"
  expect verdict(edit state, "DISCARD x") == "OK"
}

test "a zone outside the experiment taints its neighbor once it has an early off block" {
  var state = State {}
  send_all(edit state, [
    "EXPERIMENT x 300 3600",
    "SCHEDULE x north 08:00 off 09:00 on 10:00",
    "SCHEDULE x suburb 2026-03-01T00:00:00Z off 2026-03-01T00:00:01Z",
    "TOUCH x north suburb",
    "START x 2 1",
  ])

  expect ask(edit state, "REQUEST x a 08:30 north", "reason") == "null"
  expect ask(edit state, "REQUEST x b 09:30 north", "reason") == `"neighbor"`
  expect ask(edit state, "REQUEST x c 09:30 suburb", "reason") == `"unscheduled"`

  send_all(edit state, ["CLOCK x 12:00"])
  expect ask(edit state, "SUMMARIES x", "blocks.2.zone") == `"suburb"`
  expect ask(edit state, "COMPARE x", "timeout_rate.off_blocks") == "1"
}

test "an experiment has at most 10,000 zones, and a zone has at most 100 neighbors" {
  var state = State {}
  send_all(edit state, ["EXPERIMENT x 0 1"])
  for zone in 0..10_000 { send_all(edit state, ["SCHEDULE x {zone} 08:00 on 09:00"]) }
  expect verdict(edit state, "SCHEDULE x more 08:00 on 09:00") == "too_large"

  for zone in 1..=100 { send_all(edit state, ["TOUCH x 0 {zone}"]) }
  expect verdict(edit state, "TOUCH x 0 101") == "too_large"
  expect verdict(edit state, "TOUCH x 101 0") == "too_large"
}

// ## Through the server

const plan_with_typo = """
  EXPERIMENT a 300 3600
  SCHEDULE a north 08:00 on 09:00
  SCHEDULE a south 08:00 off 09:00
  TOUCH a north suoth
  START a 2 1
  REQUEST a t1 08:30 north
  """

fn with_mended_plan(scenario: fn()) {
  with_server(() => {
    _ = exchange("script", plan_with_typo)
    expect_confirmed(
      "TOUCH a north south\nTOUCH a south north\nSTART a 2 1\nREQUEST a t1 08:30 north"
    )
    scenario()
  })
}

test "a START with numbers leaves a plan with a typo open" with scenarios {
  with_server(() => {
    replies = exchange("script", plan_with_typo)
    expect reply_words(replies)
      == ["OK", "OK", "OK", "unknown_zone", "plan_mismatch", "not_started"]
    expect replies.lines()[4] == mismatch_reply(2, 0)
    expect exchange("script", "STATUS a")
      .contains(`"zones":2,"blocks":2,"borders":0,"started":false,"clock":null,"requests":0,`)
  })
}

test "once a refused plan is finished, only the right numbers start it" with scenarios {
  with_server(() => {
    _ = exchange("script", plan_with_typo)
    expect exchange("script", "TOUCH a north south\nTOUCH a south north") == "OK\nOK"
    for numbers in ["2 2", "2 0", "1 1", "1 2"] {
      expect exchange("script", "START a {numbers}") == mismatch_reply(2, 1)
    }

    expect exchange("script", "START a 2 1") == "OK"
    expect exchange("script", "REQUEST a t1 08:30 north").ends_with(`"reason":"neighbor"}`)
  })
}

test "a START's numbers are still checked after it has started, and after a restart"
    with scenarios {
  with_mended_plan(() => {
    scenarios.send_sigterm()
    scenarios.start([])
    expect exchange("later", "START a 2 1\nSTART a\nSTART a 3 1")
      == "OK\nOK\n{mismatch_reply(2, 1)}"
    expect exchange("later", "STATUS a")
      .contains(`"zones":2,"blocks":2,"borders":1,"started":true,"clock":null,"requests":1,`)
  })
}

const early_start = "START b 2 1\nEXPERIMENT b 0 60\nSCHEDULE b north 08:00 on 09:00"

test "a START with numbers that came too early doesn't start half a plan when it's sent again"
    with scenarios {
  with_mended_plan(() => {
    expect reply_words(exchange("script", early_start)) == ["unknown_experiment", "OK", "OK"]
    expect exchange("script", early_start) == "{mismatch_reply(1, 0)}\nOK\nOK"
    expect exchange("script", "STATUS b").contains(`"started":false`)
  })
}

test "a START counts nothing of a discarded plan" with scenarios {
  with_mended_plan(() => {
    _ = exchange("script", early_start)
    expect_confirmed("SCHEDULE b south 08:00 off 09:00\nTOUCH b north south")
    expect_confirmed("DISCARD b\nEXPERIMENT b 0 60")
    expect reply_words(exchange("script", "START b 0 0\nSTART b 2 1")) == ["no_zones", "no_zones"]
    expect exchange("script", "SCHEDULE b north 08:00 on 09:00\nSTART b 1 0") == "OK\nOK"
  })
}

test "a malformed START is rejected first, and leaves the connection open" with scenarios {
  with_mended_plan(() => {
    for (line, word) in [
      ("START a 2", "bad_arguments"),
      ("START a 2 1 2", "bad_arguments"),
      ("START a two 1", "bad_count"),
      ("START a 2 -1", "bad_count"),
      ("START a 2 1000001", "bad_count"),
      ("START nowhere 1.5 0", "bad_count"),
      ("START a 2 1000000", "plan_mismatch"),
      ("STATUS a", "OK"),
    ] {
      expect reply_words(exchange("script", line)) == [word]
    }
  })
}

test "a script that begins with DISCARD replaces a plan, and ERR started points to EXTEND"
    with scenarios {
  with_server(() => {
    expect_confirmed("EXPERIMENT n 30 3600\nSCHEDULE n north 08:00 on 09:00 off 10:00")
    expect_confirmed("""
      DISCARD n
      EXPERIMENT n 300 3600
      SCHEDULE n north 08:00 off 09:00 on 10:00
      START n 1 0
      """)
    expect exchange("feed", "REQUEST n t 09:02 north")
      == label_reply("09:00", "on", "recent_switch")

    for line in ["DISCARD n", "SCHEDULE n east 08:00 on 09:00", "TOUCH n north east"] {
      expect exchange("feed", line)
        == "ERR started a started experiment can't be discarded or gain zones or borders, "
          + "but EXTEND adds blocks"
    }
  })
}
