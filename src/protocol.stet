// Parses a line into a message. README.md lists the commands.
import ./rejection { Rejection }
import ./values { Name, TimeoutSeconds, WashoutSeconds }

// Every line names its experiment, so a connection has no state of its own.
pub type Message =
  | command(experiment: Name, command: Command)
  | query(experiment: Name, query: Query)

pub type Command = create(washout: WashoutSeconds, timeout: TimeoutSeconds)

pub type Query = status

const verbs: List<Text> = ["EXPERIMENT", "STATUS"]

pub fn parse(line: [u8]) -> Message {
  text = line.utf8_lossy()
  words = text.words().list()
  verb = words.first() else fail Rejection.unknown_command
  if not verbs.has(verb) { fail Rejection.unknown_command }

  experiment = parse_name(words.get(1) else fail Rejection.bad_arguments)
  arguments = words[2..]
  if parse_query(verb, arguments) is some(query) { return :query(experiment, query) }
  :command(experiment, parse_command(verb, arguments))
}

fn parse_query(verb: Str, arguments: [Str]) -> Query? {
  match (verb, arguments) {
    ("STATUS", []) => :status
    else => none
  }
}

fn parse_command(verb: Str, arguments: [Str]) -> Command {
  match (verb, arguments) {
    ("EXPERIMENT", [washout, timeout]) => :create(parse_washout(washout), parse_timeout(timeout))
    else => fail Rejection.bad_arguments
  }
}

fn parse_name(word: Str) -> Name { Name.of(word) else fail Rejection.bad_name }

fn parse_washout(word: Str) -> WashoutSeconds {
  WashoutSeconds.of(parse_seconds(word)) else fail Rejection.bad_seconds
}

fn parse_timeout(word: Str) -> TimeoutSeconds {
  TimeoutSeconds.of(parse_seconds(word)) else fail Rejection.bad_seconds
}

fn parse_seconds(word: Str) -> Int { word.parse_digits(10) else fail Rejection.bad_seconds }
