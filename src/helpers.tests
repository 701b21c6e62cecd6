// Drives a State with lines of the protocol, without a server.
import json
import ./commands
import ./protocol
import ./queries
import ./state { State }

// Writes out each time of day, so that a test can say 08:00 for 2026-03-02T08:00:00Z.
pub fn with_dates(lines: Str) -> Text {
  lines.lines().map(line => line.words().map(word => with_date(word)).join(" ")).join("\n")
}

fn with_date(word: Str) -> Text {
  match word.count(":") {
    1 if word.size == 5 => "2026-03-02T{word}:00Z"
    2 if word.size == 8 => "2026-03-02T{word}Z"
    else => word
  }
}

pub fn send(edit state: State, line: Str) -> Text {
  message = protocol.parse(with_dates(line)) catch rejection { return rejection.reply() }
  match message {
    :command(name, command) => commands.reply(edit state, name, command)
    :query(name, query) => queries.reply(state, name, query)
  }
}

// Returns "OK", or the word that says why the line was rejected.
pub fn verdict(edit state: State, line: Str) -> Text {
  match send(edit state, line).words().list() {
    ["OK", ..] => "OK"
    ["ERR", word, ..] => word
    else => panic("a reply begins with OK or ERR")
  }
}

pub fn send_all(edit state: State, lines: [Str]) {
  for line in lines { expect verdict(edit state, line) == "OK" }
}

// Returns a query's answer as JSON, or the part of it at a path such as "trips.0.label".
pub fn ask(edit state: State, line: Str, path: Str) -> Text {
  reply = send(edit state, line)
  document = json.parse(reply.strip_prefix("OK ") else panic("the query was rejected"))
  var node = document.root()
  for step in path.split('.') {
    node = if step.to_int() is some(index) { node.item(index) } else { node.at(step) }
  }

  node.json()
}

// The reply to a REQUEST that's in a block.
pub fn label_reply(block: Str, arm: Str, reason: Str? = none) -> Text {
  ending = if reason is some(word) { "false,\"reason\":\"{word}\"" } else { `true,"reason":null` }
  "OK \{\"block\":\"{with_dates(block)}\",\"arm\":\"{arm}\",\"included\":{ending}}"
}

pub fn mismatch_reply(zones: Int, borders: Int) -> Text {
  "ERR plan_mismatch the plan has zones={zones} borders={borders}"
}

// North and south touch, and differ from 10:00. The airport touches neither. The washout is five
// minutes, and the timeout is half an hour.
pub const city: List<Str> = [
  "EXPERIMENT x 300 1800",
  "SCHEDULE x north 08:00 off 09:00 on 10:00 off 11:00",
  "SCHEDULE x south 08:00 off 09:00 on 10:00 on 11:00",
  "SCHEDULE x airport 08:00 on 09:00 off 10:00",
  "TOUCH x north south",
  "START x",
]

pub fn city_after(lines: [Str]) -> State {
  var state = State {}
  send_all(edit state, city)
  send_all(edit state, lines)
  state
}

// The only zone is on and then off. There's no washout, and the timeout is an hour.
pub const village: List<Str> = [
  "EXPERIMENT x 0 3600",
  "SCHEDULE x north 08:00 on 09:00 off 10:00",
  "START x 1 0",
]

pub fn village_after(lines: [Str]) -> State {
  var state = State {}
  send_all(edit state, village)
  send_all(edit state, lines)
  state
}
