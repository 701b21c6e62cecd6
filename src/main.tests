// These tests run the real main on a simulated network, disk and clock.
import server/scenarios { checkpoint, power_loss, send_sigterm, start, write_bytes }

with scenarios

fn with_server(scenario: fn()) {
  scenarios.run(main, settings: ["--listen", "127.0.0.1:8090"], scenario)
}

// Sends lines on the named connection, which stays open, and returns the replies.
fn send(connection: Str, lines: Str) -> Text {
  write_bytes(connection, "{lines}\n", 10s).bytes().utf8_lossy().trim_end()
}

test "an experiment survives a power failure" {
  with_server(() => {
    expect send("before", "EXPERIMENT x 300 3600") == "OK"
    power_loss()
    start([])
    expect send("after", "STATUS x").starts_with(`OK {"washout_seconds":300,"timeout_seconds":3600`)
  })
}

test "a blank line is skipped, and a rejected one leaves the connection open" {
  with_server(() => {
    expect send("a", "\r\n  \nSTATUS x\r\nEXPERIMENT x 0 1\r")
      == "ERR unknown_experiment there is no such experiment\nOK"
  })
}

test "a line that isn't a command closes the connection, and the lines after it aren't run" {
  with_server(() => {
    reply = write_bytes("stranger", "EXPERIMENT a 0 1\nHELLO\nEXPERIMENT b 0 1\n", 1s)
    expect reply.bytes() == "OK\nERR unknown_command there is no such command\n"
    expect reply.is_closed()
    expect send("client", "STATUS b").starts_with("ERR unknown_experiment")
  })
}

test "a shutdown doesn't wait for an idle client" {
  with_server(() => {
    expect send("a", "EXPERIMENT x 300 3600") == "OK"
    since = checkpoint()
    send_sigterm()
    expect since.exit_codes() == [0]
    elapsed_ms = checkpoint().at - since.at
    expect elapsed_ms < 1000
  })
}
