// Runs the real main on a simulated network, disk and clock, and talks to it as a client. A test
// that needs no connection or restart can use helpers.tests instead.
import server/scenarios { write_bytes }
import ./helpers { city, with_dates }
import ./main

pub fn with_server(scenario: fn()) {
  scenarios.run(main.main, settings: ["--listen", "127.0.0.1:8090"], scenario)
}

pub fn with_city(scenario: fn()) {
  with_server(() => {
    expect reply_words(exchange("planner", city.join("\n"))) == city.map(_ => Text("OK"))
    scenario()
  })
}

// Sends lines on the named connection, which stays open, and returns the replies.
pub fn exchange(connection: Str, lines: Str) -> Text {
  write_bytes(connection, "{with_dates(lines)}\n", 10s).bytes().utf8_lossy().trim_end()
}

// Returns "OK" or the word for the rejection, for each reply.
pub fn reply_words(replies: Str) -> List<Text> {
  replies.lines().map(reply => Text(reply.strip_prefix("ERR ")?.cut(' ').0 else reply.cut(' ').0))
}

// Sends lines on the connection named "feed", and expects OK for each.
pub fn expect_confirmed(lines: Str) {
  expect reply_words(exchange("feed", lines)) == lines.lines().map(_ => Text("OK"))
}
