// Drives a State with lines of the protocol, without a server.
import ./commands
import ./protocol
import ./queries
import ./state { State }

pub fn send(edit state: State, line: Str) -> Text {
  message = protocol.parse(line) catch rejection { return rejection.reply() }
  match message {
    :command(name, command) => commands.reply(edit state, name, command)
    :query(name, query) => queries.reply(state, name, query)
  }
}

// Returns "OK", or the word that says why the line was rejected.
pub fn verdict(edit state: State, line: Str) -> Text {
  match send(edit state, line).words().list() {
    ["OK", ..] => "OK"
    ["ERR", word, ..] => word
    else => panic("a reply begins with OK or ERR")
  }
}

pub fn send_all(edit state: State, lines: [Str]) {
  for line in lines { expect verdict(edit state, line) == "OK" }
}
