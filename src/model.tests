// Compares the server with a plain model, on random plans and streams in any order. The model keeps
// only what was sent, counts time in whole minutes, and works out each answer from scratch.
import json
import random
import server/saved_state
import ./helpers { send, send_all, verdict }
import ./state { State }

const zones: List<Str> = ["a", "b", "c"]
const trip_count = 12

data Span { zone: Text, start: Int, end: Int, arm: Text }
data Ask { zone: Text, at: Int }
data End { at: Int, fare: Int? }  // A cancellation has no fare.

data Model {
  washout: Int,
  timeout: Int,
  spans: List<Span> = [],
  borders: List<(Text, Text)> = [],
  asks: Map<Int, Ask> = Map(),
  pickups: Map<Int, Int> = Map(),
  ends: Map<Int, End> = Map(),
  clock: Int = -1,
}

fn stamp(minute: Int) -> Text { "2026-03-02T08:{minute.zero_pad(2)}:00Z" }

fn Model.span_at(self, zone: Str, minute: Int) -> Span? {
  @spans.first_where(span => span.zone == zone and span.start <= minute < span.end)
}

fn Model.was_different(self, zone: Str, arm: Str, at: Int) -> Bool {
  for minute in at - @washout..=at {
    if (@span_at(zone, minute)?.arm else "off") != arm { return true }
  }

  false
}

fn Model.group(self, ask: Ask) -> Text {
  span = @span_at(ask.zone, ask.at) else return "unscheduled"
  if @was_different(ask.zone, span.arm, ask.at) { return "recent_switch" }
  for (first, second) in @borders {
    if first == ask.zone and @was_different(second, span.arm, ask.at) { return "neighbor" }
    if second == ask.zone and @was_different(first, span.arm, ask.at) { return "neighbor" }
  }

  "included"
}

fn Model.over_at(self, id: Int, ask: Ask) -> Int {
  min(@ends.get(id)?.at else Int.max_value(), ask.at + @timeout)
}

// Returns none if the block isn't finished.
fn Model.figures(self, span: Span) -> Map<Text, Int>? {
  if @clock < span.end { return none }

  var figures = Map<Text, Int>()
  for id, ask in @asks {
    if @span_at(ask.zone, ask.at) != span { continue }
    over = @over_at(id, ask)
    if @clock < over { return none }

    figures.increment("requests")
    figures.increment(@group(ask))
    if @group(ask) != "included" { continue }

    if over == ask.at + @timeout {
      figures.increment("timed_out")
    } else if @ends.get(id)?.fare is some(fare) {
      figures.increment("completed")
      figures.get_or_insert("total_fares", 0) += fare
    } else {
      figures.increment("cancelled")
    }

    if @pickups.get(id) is some(pickup) and ask.at <= pickup < over {
      figures.increment("pickups")
      figures.get_or_insert("total_wait_seconds", 0) += 60 * (pickup - ask.at)
    }
  }

  figures
}

fn Model.block_values(self, arm: Str, total: Str, count: Str) -> List<F64> {
  @spans.filter(span => span.arm == arm).filter_map(span => {
    figures = try @figures(span)
    F64(figures.get(total) else 0) / F64(try figures.get(count))
  })
}

fn answer(edit state: State, query: Str) -> json.Doc {
  json.parse(send(edit state, query).trim_prefix("OK "))
}

fn Model.check_counts(self, edit state: State) {
  status = answer(edit state, "STATUS x")
  groups = @asks.values().map(ask => @group(ask))
  expect status.at("requests").int() == groups.size
  expect status.at("included").int() == groups.count(group => group == "included")
  for reason in ["recent_switch", "neighbor", "unscheduled"] {
    expect status.at("excluded").at(reason).int() == groups.count(group => group == reason)
  }

  others = Set.of(@pickups.keys() + @ends.keys()).keys()
  expect status.at("awaiting_request").int() == others.count(id => not @asks.has(id))
}

fn Model.check_summaries(self, edit state: State) {
  page = answer(edit state, "SUMMARIES x")
  finished = @spans.filter_map(span => (span, try @figures(span)))
  expect page.at("blocks").items().count() == finished.size
  for at, (span, figures) in finished {
    summary = page.at("blocks").item(at)
    expect summary.at("zone").text() == span.zone and summary.at("arm").text() == span.arm
    expect summary.at("start").text() == stamp(span.start)
    for name in [
      "requests", "included", "completed", "cancelled", "timed_out", "total_fares", "pickups",
      "total_wait_seconds",
    ] {
      expect summary.at(name).float() == F64(figures.get(name) else 0)
    }

    for reason in ["recent_switch", "neighbor"] {
      expect summary.at("excluded").at(reason).int() == (figures.get(reason) else 0)
    }
  }
}

fn Model.check_comparison(self, edit state: State) {
  comparison = answer(edit state, "COMPARE x")
  for (measure, total, count) in [
    ("completion_rate", "completed", "included"),
    ("cancellation_rate", "cancelled", "included"),
    ("timeout_rate", "timed_out", "included"),
    ("fare_per_request", "total_fares", "included"),
    ("wait_seconds", "total_wait_seconds", "pickups"),
  ] {
    for arm in ["on", "off"] {
      values = @block_values(arm, total, count)
      expect comparison.at(measure).at("{arm}_blocks").int() == values.size
      if values.is_empty() { continue }

      // The server rounds twice, by up to half of a millionth each time.
      mean = values.sum() / F64(values.size)
      expect (comparison.at(measure).at(arm).float() - mean).abs() <= 0.000_001
    }
  }
}

fn random_plan(edit rng: random.Rng, edit state: State) -> Model {
  var model = Model { washout: rng.below(4), timeout: 1 + rng.below(12) }
  send_all(edit state, ["EXPERIMENT x {60 * model.washout} {60 * model.timeout}"])
  for zone in zones {
    var start = rng.below(3), line = "SCHEDULE x {zone} {stamp(start)}"
    for at in 0..5 {
      (end, arm) = (start + 1 + rng.below(8), ["on", "off", "gap"][rng.below(2 + at % 2)])
      line.add(" {arm} {stamp(end)}")
      if arm != "gap" { model.spans.push(Span { zone, start, end, arm }) }
      start = end
    }

    send_all(edit state, [line])
  }

  for (first, second) in [("a", "b"), ("c", "b")] {
    if rng.below(2) == 0 { continue }
    model.borders.push((first, second))
    send_all(edit state, ["TOUCH x {first} {second}"])
  }

  send_all(edit state, ["START x"])
  model
}

// The first of each kind of event stands.
fn offer<T: Equal + Copy + Owned>(edit events: Map<Int, T>, id: Int, event: T) -> Str {
  if events.get_or_insert(id, event) == event { "OK" } else { "conflict" }
}

// Returns the line, its time and the verdict that it should get.
fn Model.random_step(edit self, edit rng: random.Rng) -> (Text, Int, Text) {
  id = rng.below(trip_count)
  at = 2 * id + rng.below(8)
  match rng.below(10) {
    0..=2 => {
      ask = Ask { zone: zones[rng.below(zones.size)], at: 2 * id + rng.below(3) }
      ("REQUEST x {id} {stamp(ask.at)} {ask.zone}", ask.at, offer(edit @asks, id, ask))
    }
    3..=4 => ("PICKUP x {id} {stamp(at)}", at, offer(edit @pickups, id, at))
    5 => ("CANCEL x {id} {stamp(at)}", at, offer(edit @ends, id, End { at, fare: none }))
    6..=7 => {
      fare = rng.below(5_000)
      ("COMPLETE x {id} {stamp(at)} {fare}", at, offer(edit @ends, id, End { at, fare }))
    }
    8 => {
      @clock = max(@clock, at + 6)
      ("CLOCK x {stamp(at + 6)}", at + 6, "OK")
    }
    else => {
      @clock = min(@clock, at + 12)
      ("REWIND x {stamp(at + 12)}", at + 12, "OK")
    }
  }
}

fn summaries(edit state: State) -> List<Text> {
  answer(edit state, "SUMMARIES x").at("blocks").items().map(summary => Text(summary.json()))
}

test "every answer agrees with the model, and only a late event or REWIND changes a summary" (
  seed: u32,
) {
  set_time_limit(120s)
  var rng = random.new(seed), state = State {}
  var model = random_plan(edit rng, edit state)
  for _ in 0..60 {
    (before, given, clock) = (copy state, summaries(edit state), model.clock)
    (line, at, expected) = model.random_step(edit rng)
    expect verdict(edit state, line) == expected

    var tx = saved_state.fake_tx("", Moment.epoch())
    saved_state.run_rules(before, state, edit tx)
    expect tx.broken_rule is none

    model.check_counts(edit state)
    model.check_summaries(edit state)
    if at >= clock { expect Set.of(summaries(edit state)).has_all(Set.of(given)) }
  }

  model.check_comparison(edit state)
}
