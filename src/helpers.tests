// Drives a State with lines of the protocol, without a server.
import ./commands
import ./protocol
import ./queries
import ./state { State }

// Writes out each time of day, so that a test can say 08:00 for 2026-03-02T08:00:00Z.
pub fn with_dates(lines: Str) -> Text {
  lines.lines().map(line => line.words().map(word => with_date(word)).join(" ")).join("\n")
}

fn with_date(word: Str) -> Text {
  match word.count(":") {
    1 if word.size == 5 => "2026-03-02T{word}:00Z"
    2 if word.size == 8 => "2026-03-02T{word}Z"
    else => word
  }
}

pub fn send(edit state: State, line: Str) -> Text {
  message = protocol.parse(with_dates(line)) catch rejection { return rejection.reply() }
  match message {
    :command(name, command) => commands.reply(edit state, name, command)
    :query(name, query) => queries.reply(state, name, query)
  }
}

// Returns "OK", or the word that says why the line was rejected.
pub fn verdict(edit state: State, line: Str) -> Text {
  match send(edit state, line).words().list() {
    ["OK", ..] => "OK"
    ["ERR", word, ..] => word
    else => panic("a reply begins with OK or ERR")
  }
}

pub fn send_all(edit state: State, lines: [Str]) {
  for line in lines { expect verdict(edit state, line) == "OK" }
}
