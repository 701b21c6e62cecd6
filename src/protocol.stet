// Parses a line into a message. README.md lists the commands.
import time
import ./coverage { Coverage }
import ./rejection { Rejection }
import ./schedule { Arm, Block, Schedule }
import ./trips { Ending }
import ./values { Count, Fare, Name, PeriodSeconds, PlanSize, TimeoutSeconds, WashoutSeconds }

pub const max_line_size = 1 << 20

// Every line names its experiment, so a connection has no state of its own.
pub type Message =
  | command(experiment: Name, command: Command)
  | query(experiment: Name, query: Query)

pub type Command =
  | create(washout: WashoutSeconds, timeout: TimeoutSeconds)
  | schedule(zone: Name, schedule: Schedule)
  | extend(zone: Name, more: Schedule)
  | touch(first: Name, second: Name)
  | start(expected: PlanSize?)
  | discard
  | request(trip: Name, at: Moment, zone: Name)
  | pickup(trip: Name, at: Moment)
  | end(trip: Name, ending: Ending)
  | advance_clock(to: Moment)
  | rewind_clock(to: Moment)

pub type Query =
  | status
  | trip(id: Name)
  | trips(after: Name?)
  | summaries(after: BlockId?)
  | compare
  | estimate(coverage: Coverage)

pub data BlockId { zone: Name, start: Moment }

const verbs: List<Text> = [
  "EXPERIMENT", "SCHEDULE", "EXTEND", "TOUCH", "START", "DISCARD", "REQUEST", "PICKUP", "CANCEL",
  "COMPLETE", "CLOCK", "REWIND", "STATUS", "TRIP", "TRIPS", "SUMMARIES", "COMPARE", "ESTIMATE",
]

pub fn parse(line: [u8]) -> Message {
  text = line.utf8_lossy()
  words = text.words().list()
  verb = words.first() else fail Rejection.unknown_command
  if not verbs.has(verb) { fail Rejection.unknown_command }

  experiment = parse_name(words.get(1) else fail Rejection.bad_arguments)
  arguments = words[2..]
  if parse_query(verb, arguments) is some(query) { return :query(experiment, query) }
  :command(experiment, parse_command(verb, arguments))
}

fn parse_query(verb: Str, arguments: [Str]) -> Query? {
  match (verb, arguments) {
    ("STATUS", []) => :status
    ("TRIP", [trip]) => :trip(parse_name(trip))
    ("TRIPS", []) => :trips(none)
    ("TRIPS", [after]) => :trips(parse_name(after))
    ("SUMMARIES", []) => :summaries(none)
    ("SUMMARIES", [zone, start]) =>
      :summaries(BlockId { zone: parse_name(zone), start: parse_time(start) })
    ("COMPARE", []) => :compare
    ("ESTIMATE", [from, until, seconds, ..]) =>
      :estimate(parse_coverage(from, until, seconds, arguments[3..]))
    else => none
  }
}

fn parse_command(verb: Str, arguments: [Str]) -> Command {
  match (verb, arguments) {
    ("EXPERIMENT", [washout, timeout]) => :create(parse_washout(washout), parse_timeout(timeout))
    ("SCHEDULE", [zone, ..]) => :schedule(parse_name(zone), parse_schedule(arguments[1..]))
    ("EXTEND", [zone, ..]) => :extend(parse_name(zone), parse_schedule(arguments[1..]))
    ("TOUCH", [first, second]) => :touch(parse_name(first), parse_name(second))
    ("START", []) => :start(none)
    ("START", [zones, borders]) =>
      :start(PlanSize { zones: parse_count(zones), borders: parse_count(borders) })
    ("DISCARD", []) => :discard
    ("REQUEST", [trip, at, zone]) => :request(parse_name(trip), parse_time(at), parse_name(zone))
    ("PICKUP", [trip, at]) => :pickup(parse_name(trip), parse_time(at))
    ("CANCEL", [trip, at]) =>
      :end(parse_name(trip), Ending { at: parse_time(at), kind: :cancelled })
    ("COMPLETE", [trip, at, fare]) =>
      :end(parse_name(trip), Ending { at: parse_time(at), kind: :completed(parse_fare(fare)) })
    ("CLOCK", [to]) => :advance_clock(parse_time(to))
    ("REWIND", [to]) => :rewind_clock(parse_time(to))
    else => fail Rejection.bad_arguments
  }
}

// The words are times, and between each two is what applies from one to the next.
fn parse_schedule(words: [Str]) -> Schedule {
  if words.size % 2 == 0 { fail Rejection.bad_schedule }

  var blocks = List<Block>(), start = parse_time(words[0])
  for at in 1..words.size by 2 {
    end = parse_time(words[at + 1])
    if end <= start { fail Rejection.bad_schedule }
    if words[at] != "gap" {
      arm = Arm.from_name(words[at]) else fail Rejection.bad_schedule
      blocks.push(Block { start, end, arm })
    }

    start = end
  }

  if blocks.is_empty() { fail Rejection.bad_schedule }
  Schedule.of_blocks(blocks) else panic("the times were rising")
}

fn parse_coverage(from_word: Str, until_word: Str, seconds_word: Str, names: [Str]) -> Coverage {
  (from, until) = (parse_time(from_word), parse_time(until_word))
  var zones = Set<Name>()
  for name in names { zones.add(parse_name(name)) }

  seconds = parse_period(seconds_word)
  if until <= from { fail Rejection.bad_period(:empty_range) }
  Coverage { from, until, seconds, zones }
}

fn parse_time(word: Str) -> Moment { time.parse(word) else fail Rejection.bad_time }

fn parse_name(word: Str) -> Name { Name.of(word) else fail Rejection.bad_name }

fn parse_fare(word: Str) -> Fare {
  Fare.of(word.parse_digits(10) else fail Rejection.bad_fare) else fail Rejection.bad_fare
}

fn parse_count(word: Str) -> Count {
  Count.of(word.parse_digits(10) else fail Rejection.bad_count) else fail Rejection.bad_count
}

fn parse_period(word: Str) -> PeriodSeconds {
  seconds = word.parse_digits(10) else fail Rejection.bad_period(:length)
  PeriodSeconds.of(seconds) else fail Rejection.bad_period(:length)
}

fn parse_washout(word: Str) -> WashoutSeconds {
  WashoutSeconds.of(parse_seconds(word)) else fail Rejection.bad_seconds
}

fn parse_timeout(word: Str) -> TimeoutSeconds {
  TimeoutSeconds.of(parse_seconds(word)) else fail Rejection.bad_seconds
}

fn parse_seconds(word: Str) -> Int { word.parse_digits(10) else fail Rejection.bad_seconds }
