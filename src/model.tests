// Compares the server's replies with a plain model's, on random plans and streams in any order. A
// Model is one experiment. It keeps only what was sent, and works out each reply from scratch.
import json
import random
import time { Timestamp }
import server/saved_state
import ./helpers { send, verdict }
import ./state { State }
import ./student

const zones: List<Str> = ["a", "b", "c"]
const trip_count = 12

data Span { zone: Text, start: Moment, end: Moment, arm: Text }
data Ask { zone: Text, at: Moment }
data End { at: Moment, fare: Int? }  // A cancellation has no fare.

data Model {
  name: Text,
  washout: Duration,
  timeout: Duration,
  is_started: Bool = false,
  spans: List<Span> = [],
  originals: Map<Text, List<Span>> = Map(),  // Each zone's SCHEDULE line.
  borders: List<(Text, Text)> = [],
  asks: Map<Text, Ask> = Map(),
  pickups: Map<Text, Moment> = Map(),
  ends: Map<Text, End> = Map(),
  clock: Moment? = none,
  late: List<Ask?> = [],  // For each late event, its trip's request, if that was known by then.
}

// ## What the rules say

fn Model.span_at(self, zone: Str, at: Moment) -> Span? {
  @spans.first_where(span => span.zone == zone and span.start <= at < span.end)
}

// A setting can only change where a block starts or ends.
fn Model.was_different(self, zone: Str, arm: Str, at: Moment) -> Bool {
  since = at - @washout
  var moments: List<Moment> = [since]
  for span in @spans {
    if span.zone == zone { moments.extend([span.start, span.end]) }
  }

  moments.any(moment => since <= moment <= at and (@span_at(zone, moment)?.arm else "off") != arm)
}

fn Model.group(self, ask: Ask) -> Text {
  span = @span_at(ask.zone, ask.at) else return "unscheduled"
  if @was_different(ask.zone, span.arm, ask.at) { return "recent_switch" }
  for (first, second) in @borders {
    if first == ask.zone and @was_different(second, span.arm, ask.at) { return "neighbor" }
    if second == ask.zone and @was_different(first, span.arm, ask.at) { return "neighbor" }
  }

  "included"
}

// All that a label says.
fn Model.place(self, ask: Ask) -> (Span?, Text) { (@span_at(ask.zone, ask.at), @group(ask)) }

fn Model.has_reached(self, moment: Moment) -> Bool { @clock is some(clock) and clock >= moment }

fn Model.over_at(self, id: Str, ask: Ask) -> Moment {
  min(@ends.get(id)?.at else (ask.at + @timeout), ask.at + @timeout)
}

fn Model.outcome(self, id: Str) -> Text {
  ask = @asks.get(id) else return "awaiting_request"
  if @over_at(id, ask) == ask.at + @timeout {
    if @has_reached(ask.at + @timeout) { "timed_out" } else { "open" }
  } else if @ends.get(id)?.fare is none {
    "cancelled"
  } else {
    "completed"
  }
}

fn Model.wait_ms(self, id: Str) -> Int? {
  (ask, pickup) = (try @asks.get(id), try @pickups.get(id))
  if ask.at <= pickup < @over_at(id, ask) { (pickup - ask.at).micros() / 1_000 } else { none }
}

// Returns none if the block isn't finished.
fn Model.figures(self, span: Span) -> Map<Text, Int>? {
  if not @has_reached(span.end) { return none }

  var figures = Map<Text, Int>()
  for id, ask in @asks {
    if not span.has(ask) { continue }
    if not @has_reached(@over_at(id, ask)) { return none }

    group = @group(ask)
    figures.increment("requests")
    figures.increment(group)
    if group != "included" { continue }

    figures.increment(@outcome(id))
    if @outcome(id) == "completed" and @ends.get(id)?.fare is some(fare) {
      figures.get_or_insert("total_fares", 0) += fare
    }

    if @wait_ms(id) is some(wait) {
      figures.increment("pickups")
      figures.get_or_insert("wait_ms", 0) += wait
    }
  }

  figures
}

fn Span.has(self, ask: Ask) -> Bool { @start <= ask.at < @end and @zone == ask.zone }

// The value of each finished block that has one, in millionths.
fn block_values(blocks: [Map<Text, Int>], total: Str, count: Str) -> List<Int> {
  scale = if total == "wait_ms" { 1_000 } else { 1_000_000 }
  blocks.filter_map(figures => nearest(scale * (figures.get(total) else 0), try figures.get(count)))
}

fn nearest(total: Int, count: Int) -> Int? {
  if count == 0 { return none }
  total / count + if 2 * (total % count) >= count { 1 } else { 0 }
}

// ## What each command does
// These return the line's verdict, which is "OK" or the word for its rejection.

fn Model.spans_of(self, zone: Str) -> List<Span> { @spans.filter(span => span.zone == zone) }

fn Model.zone_count(self) -> Int { Set.of(@spans.map(span => span.zone)).size }

fn create(edit models: Map<Text, Model>, fresh: Model) -> Text {
  model = models.get_or_insert(fresh.name, fresh)
  if model.washout == fresh.washout and model.timeout == fresh.timeout { "OK" } else { "conflict" }
}

fn discard(edit models: Map<Text, Model>, name: Str) -> Text {
  if models[name].is_started { return "started" }
  _ = models.swap_remove(name)
  "OK"
}

fn Model.schedule(edit self, zone: Str, spans: List<Span>) -> Text {
  if @originals.get(zone) == spans { return "OK" }
  if not @spans_of(zone).is_empty() { return "conflict" }
  if @is_started { return "started" }
  @originals[zone] = spans
  @spans.extend(spans)
  "OK"
}

fn Model.extend(edit self, zone: Str, spans: List<Span>) -> Text {
  known = @spans_of(zone)
  if known.is_empty() { return "unknown_zone" }
  for at in 0..known.size {
    if known[at..].first_items(spans.size) == spans { return "OK" }
  }

  extended = Model { ..self, spans: @spans + spans }
  if known.any(span => span.end > spans[0].start)
      or @asks.any((_, ask) => extended.place(ask) != @place(ask)) {
    return "conflict"
  }

  @spans.extend(spans)
  "OK"
}

fn Model.touch(edit self, first: Text, second: Text) -> Text {
  if first == second { return "same_zone" }
  if @borders.has((first, second)) or @borders.has((second, first)) { return "OK" }
  if @is_started { return "started" }
  if @spans_of(first).is_empty() or @spans_of(second).is_empty() { return "unknown_zone" }
  @borders.push((first, second))
  "OK"
}

fn Model.start(edit self, zones_and_borders: (Int, Int)?) -> Text {
  if @spans.is_empty() { return "no_zones" }
  if zones_and_borders is some(numbers) and numbers != (@zone_count(), @borders.size) {
    return "plan_mismatch"
  }

  @is_started = true
  "OK"
}

fn Model.request(edit self, id: Str, ask: Ask) -> Text {
  if not @is_started { return "not_started" }
  offered = offer(edit @asks, id, ask)
  @verdict_on(id, ask.at, offered)
}

fn Model.pick_up(edit self, id: Str, at: Moment) -> Text {
  if not @is_started { return "not_started" }
  offered = offer(edit @pickups, id, at)
  @verdict_on(id, at, offered)
}

fn Model.end(edit self, id: Str, end: End) -> Text {
  if not @is_started { return "not_started" }
  offered = offer(edit @ends, id, end)
  @verdict_on(id, end.at, offered)
}

type Offered = new | repeated | conflicting

// The first of each kind of event stands.
fn offer<T: Equal + Copy + Owned>(edit events: Map<Text, T>, id: Str, event: T) -> Offered {
  if events.get(id) is some(first) {
    return if first == event { :repeated } else { :conflicting }
  }

  events[id] = event
  :new
}

fn Model.verdict_on(edit self, id: Str, at: Moment, offered: Offered) -> Text {
  if offered is :new and @has_reached(at + 1us) { @late.push(@asks.get(id)) }
  if offered is :conflicting { "conflict" } else { "OK" }
}

fn Model.advance_clock(edit self, to: Moment) -> Text {
  if not @is_started { return "not_started" }
  if not @has_reached(to) { @clock = to }
  "OK"
}

fn Model.rewind_clock(edit self, to: Moment) -> Text {
  if not @is_started { return "not_started" }
  if @has_reached(to) { @clock = to }
  "OK"
}

// ## The replies that they call for

fn stamp(moment: Moment) -> Text { "{Timestamp.of(moment)}" }

fn quoted(text: Text?) -> Text { "\"{text else return "null"}\"" }

fn quoted_time(moment: Moment?) -> Text { quoted(moment.map(known => stamp(known))) }

fn decimal(units: Int?, places: Int) -> Text {
  known = units else return "null"
  if places == 0 { return "{known}" }
  (sign, one) = (if known < 0 { "-" } else { "" }, 10.pow(places))
  "{sign}{known.abs() / one}.{(known.abs() % one).zero_pad(places)}"
}

fn object(fields: [(Str, Text)]) -> Text {
  "\{{fields.map(((name, value)) => "\"{name}\":{value}").join(",")}}"
}

fn only_page(name: Str, items: [Text]) -> Text {
  object([(name, "[{items.join(",")}]"), ("next", "null")])
}

fn figure(figures: Map<Text, Int>, name: Str) -> (Str, Text) {
  (name, "{figures.get(name) else 0}")
}

fn excluded(figures: Map<Text, Int>) -> Text {
  object(["recent_switch", "neighbor", "unscheduled"].map(reason => figure(figures, reason)))
}

fn Model.trip_ids(self) -> List<Text> {
  Set.of(@asks.keys() + @pickups.keys() + @ends.keys()).keys().sorted()
}

fn Model.status(self) -> Text {
  var groups = Map<Text, Int>()
  for _, ask in @asks { groups.increment(@group(ask)) }
  object([
    ("washout_seconds", "{@washout.seconds()}"),
    ("timeout_seconds", "{@timeout.seconds()}"),
    ("zones", "{@zone_count()}"),
    ("blocks", "{@spans.size}"),
    ("borders", "{@borders.size}"),
    ("started", "{@is_started}"),
    ("clock", quoted_time(@clock)),
    ("requests", "{@asks.size}"),
    figure(groups, "included"),
    ("excluded", excluded(groups)),
    ("awaiting_request", "{@trip_ids().size - @asks.size}"),
    ("late_events", "{@late.size}"),
  ])
}

fn Model.label(self, ask: Ask) -> Text {
  (span, group) = @place(ask)
  object([
    ("block", quoted_time(span?.start)),
    ("arm", quoted(span?.arm)),
    ("included", "{group == "included"}"),
    ("reason", if group == "included" { "null" } else { quoted(group) }),
  ])
}

fn Model.trip(self, id: Str) -> Text {
  ask = @asks.get(id)
  object([
    ("trip", quoted(id)),
    ("zone", quoted(ask?.zone)),
    ("label", ask.map(known => @label(known)) else "null"),
    ("outcome", quoted(@outcome(id))),
    ("requested_at", quoted_time(ask?.at)),
    ("picked_up_at", quoted_time(@pickups.get(id))),
    ("ended_at", quoted_time(@ends.get(id)?.at)),
    ("wait_seconds", decimal(@wait_ms(id), 3)),
    ("fare", decimal(@ends.get(id)?.fare, 0)),
  ])
}

// Returns none if the block isn't finished.
fn Model.summary(self, span: Span) -> Text? {
  figures = try @figures(span)
  object([
    ("zone", quoted(span.zone)),
    ("start", quoted_time(span.start)),
    ("end", quoted_time(span.end)),
    ("arm", quoted(span.arm)),
    figure(figures, "requests"),
    figure(figures, "included"),
    ("excluded", excluded(figures)),
    figure(figures, "completed"),
    figure(figures, "cancelled"),
    figure(figures, "timed_out"),
    figure(figures, "total_fares"),
    figure(figures, "pickups"),
    ("total_wait_seconds", decimal(figures.get("wait_ms") else 0, 3)),
    ("late_events", "{@late.count(ask => ask is some(known) and span.has(known))}"),
  ])
}

// Each measure's name, and the figures that it divides.
const measures: List<(Str, Str, Str)> = [
  ("completion_rate", "completed", "included"),
  ("cancellation_rate", "cancelled", "included"),
  ("timeout_rate", "timed_out", "included"),
  ("fare_per_request", "total_fares", "included"),
  ("wait_seconds", "wait_ms", "pickups"),
]

fn Model.comparison(self) -> Text {
  on_blocks = @spans.filter(span => span.arm == "on").filter_map(span => @figures(span))
  off_blocks = @spans.filter(span => span.arm == "off").filter_map(span => @figures(span))
  var fields = List<(Str, Text)>()
  for (measure, total, count) in measures {
    (on, off) = (block_values(on_blocks, total, count), block_values(off_blocks, total, count))
    fields.push((measure, object(contrast(on, off))))
  }

  object(fields)
}

fn contrast(on_values: [Int], off_values: [Int]) -> List<(Str, Text)> {
  (on, off) = (nearest(on_values.sum(), on_values.size), nearest(off_values.sum(), off_values.size))
  difference: Int? = if on is some(first) and off is some(second) { first - second } else { none }
  [
    ("on", decimal(on, 6)),
    ("off", decimal(off, 6)),
    ("difference", decimal(difference, 6)),
    ("on_blocks", "{on_values.size}"),
    ("off_blocks", "{off_values.size}"),
  ]
}

// What an ESTIMATE asks for.
data Question { from: Moment, until: Moment, seconds: Int, zones: List<Text> }

fn Question.line(self, name: Str) -> Text {
  "ESTIMATE {name} {stamp(@from)} {stamp(@until)} {@seconds} {@zones.join(" ")}"
}

// The covered blocks of each period that has any.
fn Model.periods(self, question: Question) -> List<List<Span>> {
  var periods = List<List<Span>>(), start = question.from
  while start < question.until {
    end = min(start + 1s * question.seconds, question.until)
    spans = @spans.filter(span => {
      start <= span.start < end and (question.zones.is_empty() or question.zones.has(span.zone))
    })

    if not spans.is_empty() { periods.push(spans) }
    start = end
  }

  periods
}

fn Model.one_sided(self, used: [Span]) -> List<Text> {
  measured = used.filter(span => @figures(span)?.has("included") == true)
  Set.of(measured.map(span => span.zone)).keys().sorted().filter(zone => {
    Set.of(measured.filter(span => span.zone == zone).map(span => span.arm)).size == 1
  })
}

// One period's values for a measure.
data Values { on: List<Int>, off: List<Int> }

fn Model.values(self, spans: [Span], total: Str, count: Str) -> Values {
  on_blocks = spans.filter(span => span.arm == "on").filter_map(span => @figures(span))
  off_blocks = spans.filter(span => span.arm == "off").filter_map(span => @figures(span))
  Values { on: block_values(on_blocks, total, count), off: block_values(off_blocks, total, count) }
}

fn Model.check_estimate(self, question: Question, edit state: State) {
  if question.zones.any(zone => @spans_of(zone).is_empty()) {
    expect verdict(edit state, question.line(@name)) == "unknown_zone"
    return
  }

  periods = @periods(question)
  ready = periods.filter(spans => spans.all(span => @figures(span) is not none))
  reply = send(edit state, question.line(@name))

  var fields: List<(Str, Text)> = [
    ("ready", "{ready.size}"),
    ("waiting", "{periods.size - ready.size}"),
    ("one_sided", "[{@one_sided(ready.flatten()).map(zone => quoted(zone)).join(",")}]"),
  ]
  for (measure, total, count) in measures {
    values = ready.map(spans => @values(spans, total, count))
    usual = contrast(values.flat_map(period => period.on), values.flat_map(period => period.off))
    told = json.parse(reply.trim_prefix("OK "))
    fields.push((measure, object(usual + uncertainty(values, told.at(measure)))))
  }

  expect reply == "OK {object(fields)}"
}

// A measure's last four fields. Three of them may be a little off, so those are as the server told
// them, once they've been checked.
fn uncertainty(ready: [Values], told: json.Node) -> List<(Str, Text)> {
  periods = ready.filter(period => period.on.size + period.off.size > 0)
  n = periods.size
  if periods.count(period => period.on.size > 0) < 2
      or periods.count(period => period.off.size > 0) < 2 {
    return [("periods", "{n}"), ("std_error", "null"), ("low", "null"), ("high", "null")]
  }

  var squares = 0.0
  full = difference(periods)
  for at in 0..n {
    squares += (difference(periods[..at] + periods[at + 1..]) - full).powi(2)
  }

  error = (squares * F64(n - 1) / F64(n)).sqrt()
  margin = student.t_value(n - 1) * error

  var fields: List<(Str, Text)> = [("periods", "{n}")]
  for (name, exact) in [("std_error", error), ("low", full - margin), ("high", full + margin)] {
    expect (told.at(name).float() - exact).abs() <= 0.00001 + error / 1_000_000.0
    expect told.at(name).json().cut('.').1?.size == 6
    fields.push((name, told.at(name).json()))
  }

  fields
}

fn difference(periods: [Values]) -> F64 {
  (on, off) = (periods.flat_map(period => period.on), periods.flat_map(period => period.off))
  (F64(on.sum()) / F64(on.size) - F64(off.sum()) / F64(off.size)) / 1_000_000.0
}

// Sends every kind of query. The listings are also asked for from a random place.
fn Model.check_queries(self, edit rng: random.Rng, edit state: State) {
  expect send(edit state, "STATUS {@name}") == "OK {@status()}"
  expect send(edit state, "COMPARE {@name}") == "OK {@comparison()}"
  @check_estimate(random_question(edit rng), edit state)

  (id, ids) = ("{rng.below(trip_count)}", @trip_ids())
  trips = ids.map(known => @trip(known))
  later_trips = trips.last_items(ids.count(known => known > id))
  expect send(edit state, "TRIPS {@name}") == "OK {only_page("trips", trips)}"
  expect send(edit state, "TRIPS {@name} {id}") == "OK {only_page("trips", later_trips)}"
  if ids.has(id) {
    expect send(edit state, "TRIP {@name} {id}") == "OK {@trip(id)}"
  } else {
    expect verdict(edit state, "TRIP {@name} {id}") == "unknown_trip"
  }

  (zone, start) = (zones[rng.below(zones.size)], near(edit rng, rng.below(30)))
  var blocks = List<Text>(), later_blocks = List<Text>()
  for span in @spans.sorted_by(span => (span.zone[..], span.start)) {
    summary = @summary(span) else continue
    if (span.zone[..], span.start) > (zone, start) { later_blocks.push(summary) }
    blocks.push(summary)
  }

  expect send(edit state, "SUMMARIES {@name}") == "OK {only_page("blocks", blocks)}"
  expect send(edit state, "SUMMARIES {@name} {zone} {stamp(start)}")
    == "OK {only_page("blocks", later_blocks)}"
}

// ## Random lines

// A time at or near this second, so that times often tie or just miss. The seconds are counted from
// shortly before 1970, where a key's sign changes.
fn near(edit rng: random.Rng, second: Int) -> Moment {
  Moment.from_seconds(second - 15) + [0s, 0s, 0s, 0s, 1us, -1us, 1_999us, 400ms][rng.below(8)]
}

// `verdict` is the one that the line should get. `at` is its time, unless it's part of a plan.
data Step { line: Text, verdict: Text = "OK", at: Moment? = none }

// Returns the words from the zone on, and their blocks.
fn random_blocks(
  edit rng: random.Rng,
  zone: Str,
  first_second: Int,
  steps: Int,
) -> (Text, List<Span>) {
  var second = first_second, start = near(edit rng, second)
  var line = "{zone} {stamp(start)}", spans = List<Span>()
  for at in 0..steps {
    second += 1 + rng.below(8)
    (end, arm) = (near(edit rng, second), ["on", "off", "gap"][rng.below(2 + at % 2)])
    line.add(" {arm} {stamp(end)}")
    if arm != "gap" { spans.push(Span { zone, start, end, arm }) }
    start = end
  }

  (line, spans)
}

// The same for some blocks in a row that the zone already has.
fn Model.random_known_blocks(self, edit rng: random.Rng, zone: Str) -> (Text, List<Span>) {
  known = @spans_of(zone)
  spans = known[rng.below(2) * rng.below(known.size)..].first_items(1 + rng.below(6))
  var line = "{zone} {stamp(spans[0].start)}"
  for at, span in spans {
    if at > 0 and spans[at - 1].end < span.start { line.add(" gap {stamp(span.start)}") }
    line.add(" {span.arm} {stamp(span.end)}")
  }

  (line, spans)
}

fn Model.random_schedule(edit self, edit rng: random.Rng, zone: Str) -> Step {
  first_second = rng.below(3)
  (words, spans) = if @originals.has(zone) and rng.below(2) == 0 {
    @random_known_blocks(edit rng, zone)
  } else {
    steps = [1, 2, 5, 5][rng.below(4)]
    random_blocks(edit rng, zone, first_second, steps)
  }

  Step { line: "SCHEDULE {@name} {words}", verdict: @schedule(zone, spans) }
}

// Most begin near the end of the zone's last block, on either side of it.
fn Model.random_extension(edit self, edit rng: random.Rng, zone: Str) -> Step {
  known = @spans_of(zone)
  (words, spans) = if not known.is_empty() and rng.below(4) == 0 {
    @random_known_blocks(edit rng, zone)
  } else {
    end_second = known.last().map(span => span.end.seconds() + 15) else 0
    (first_second, steps) = (end_second + rng.below(4), 1 + rng.below(3))
    random_blocks(edit rng, zone, first_second, steps)
  }

  Step { line: "EXTEND {@name} {words}", verdict: @extend(zone, spans) }
}

// Most have numbers, each of which is right more often than not.
fn Model.random_start(edit self, edit rng: random.Rng) -> Step {
  if rng.below(4) == 0 { return Step { line: "START {@name}", verdict: @start(none) } }

  zone_count = if rng.below(3) == 0 { rng.below(5) } else { @zone_count() }
  border_count = if rng.below(3) == 0 { rng.below(5) } else { @borders.size }
  line = "START {@name} {zone_count} {border_count}"
  Step { line, verdict: @start((zone_count, border_count)) }
}

fn random_zone(edit rng: random.Rng) -> Text { zones[rng.below(zones.size)] }

// Half of them name no zone, and the rest may name one twice.
fn random_question(edit rng: random.Rng) -> Question {
  first = rng.below(12) - 4
  Question {
    from: near(edit rng, first),
    until: near(edit rng, first + 1 + rng.below(50)),
    seconds: 1 + rng.below(12),
    zones: List.filled_by(rng.below(2) * (1 + rng.below(3)), _ => random_zone(edit rng)),
  }
}

fn Model.random_event(edit self, edit rng: random.Rng) -> Step {
  (kind, number) = (rng.below(10), rng.below(trip_count))
  (id, at) = ("{number}", near(edit rng, 2 * number + rng.below(if kind <= 2 { 3 } else { 8 })))
  (line, expected) = match kind {
    0..=2 => {
      ask = Ask { zone: random_zone(edit rng), at }
      ("REQUEST {@name} {id} {stamp(at)} {ask.zone}", @request(id, ask))
    }
    3..=4 => ("PICKUP {@name} {id} {stamp(at)}", @pick_up(id, at))
    5 => ("CANCEL {@name} {id} {stamp(at)}", @end(id, End { at, fare: none }))
    6..=7 => {
      fare = rng.below(5_000)
      ("COMPLETE {@name} {id} {stamp(at)} {fare}", @end(id, End { at, fare }))
    }
    8 => {
      to = at + 6s
      return Step { line: "CLOCK {@name} {stamp(to)}", verdict: @advance_clock(to), at: to }
    }
    else => {
      to = at + 12s
      return Step { line: "REWIND {@name} {stamp(to)}", verdict: @rewind_clock(to), at: to }
    }
  }

  Step { line, verdict: expected, at }
}

// Most lines suit the experiment's stage, but any may come too early or too late.
fn Model.random_step(edit self, edit rng: random.Rng) -> Step {
  if rng.below(10) == 0 {
    extended = random_zone(edit rng)
    return @random_extension(edit rng, extended)
  }

  is_event = (rng.below(12) > 0) == @is_started
  if is_event { return @random_event(edit rng) }

  zone = random_zone(edit rng)
  match rng.below(12) {
    0..=5 => @random_schedule(edit rng, zone)
    6..=10 => {
      other = random_zone(edit rng)
      Step { line: "TOUCH {@name} {zone} {other}", verdict: @touch(zone, other) }
    }
    else => @random_start(edit rng)
  }
}

// Makes a line for the named experiment, which may not exist.
fn random_line(edit rng: random.Rng, edit models: Map<Text, Model>, name: Str) -> Step {
  var fresh = Model { name, washout: 1s * rng.below(4), timeout: 1s * (1 + rng.below(12)) }
  if rng.below(40) < if models.has(name) { 1 } else { 20 } {
    line = "EXPERIMENT {name} {fresh.washout.seconds()} {fresh.timeout.seconds()}"
    return Step { line, verdict: create(edit models, fresh) }
  }

  edit model = models.get(name)
    else return Step { line: fresh.random_step(edit rng).line, verdict: "unknown_experiment" }

  if rng.below(40) > 0 { return model.random_step(edit rng) }
  Step { line: "DISCARD {name}", verdict: discard(edit models, name) }
}

fn summaries(edit state: State, name: Str) -> Set<Text> {
  page = json.parse(send(edit state, "SUMMARIES {name}").trim_prefix("OK "))
  Set.of(page.at("blocks").items().map(summary => Text(summary.json())))
}

// The experiments share their zones' and trips' names, and one's name begins with the other's.
test "every answer agrees with the model, and only a late event or REWIND changes a summary" (
  seed: u32,
) {
  set_time_limit(120s)
  var rng = random.new(seed), state = State {}, models = Map<Text, Model>()
  for _ in 0..200 {
    name = ["x", "xy"][rng.below(2)]
    clock = models.get(name)?.clock
    var before = copy state
    step = random_line(edit rng, edit models, name)
    expect verdict(edit state, step.line) == step.verdict

    var tx = saved_state.fake_tx("", Moment.epoch())
    saved_state.run_rules(before, state, edit tx)
    expect tx.broken_rule is none

    for _, model in models { model.check_queries(edit rng, edit state) }
    if clock is some(reached) and (step.at else reached) >= reached {
      expect summaries(edit state, name).has_all(summaries(edit before, name))
    }
  }
}

// ## Busy experiments

// Every block has a few trips, so that an estimate has something to measure. Zones switch at
// different times, and c may be next to a zone that's always off.
fn busy_experiment(edit rng: random.Rng) -> (Model, List<Text>) {
  var model = Model { name: "x", washout: 0s, timeout: 4s }
  var lines: List<Text> = ["EXPERIMENT x 0 4"]
  for zone in ["a", "b", "c", "outside"] {
    var at = near(edit rng, 0), line = "SCHEDULE x {zone} {stamp(at)}"
    for _ in 0..if zone == "outside" { 1 } else { 10 } {
      arm = if zone == "outside" { "off" } else { ["on", "off"][rng.below(2)] }
      model.spans.push(Span { zone, start: at, end: at + 1s * (2 + rng.below(3)), arm })
      at = model.spans[model.spans.size - 1].end
      line.add(" {arm} {stamp(at)}")
    }

    lines.push(line)
  }

  if rng.below(2) == 0 {
    model.borders.push(("c", "outside"))
    lines.push("TOUCH x c outside")
  }

  model.is_started = true
  lines.push("START x")

  (lowest_fare, spread) = [(0, 5_000), (0, 1_000_000_001), (999_999_998, 3)][rng.below(3)]
  for span in model.spans {
    for _ in 0..rng.below(4) {
      (id, at) = ("{model.asks.size}", span.start + 1s * rng.below(2))
      model.asks[id] = Ask { zone: span.zone, at }
      if rng.below(3) > 0 { model.pickups[id] = at + 1ms * rng.below(2_000) }
      fare: Int? = if rng.below(6) > 0 { lowest_fare + rng.below(spread) } else { none }
      if rng.below(8) > 0 { model.ends[id] = End { at: at + 2s, fare } }
    }
  }

  (model, lines)
}

// The lines that send every trip, with `suffix` added to its name and its zone's.
fn Model.trip_lines(self, suffix: Str) -> List<Text> {
  @asks.map((id, ask) => "REQUEST x {id}{suffix} {stamp(ask.at)} {ask.zone}{suffix}")
    + @pickups.map((id, at) => "PICKUP x {id}{suffix} {stamp(at)}")
    + @ends.map((id, end) => match end.fare {
      some(fare) => "COMPLETE x {id}{suffix} {stamp(end.at)} {fare}"
      none => "CANCEL x {id}{suffix} {stamp(end.at)}"
    })
}

fn state_after(lines: [Text]) -> State {
  var state = State {}
  for line in lines { expect verdict(edit state, line) == "OK" }
  state
}

test "estimates agree with the model as a busy experiment's clock moves" (seed: u32) {
  set_time_limit(120s)
  var rng = random.new(seed)
  (busy, plan) = busy_experiment(edit rng)
  var model = busy, state = state_after(plan + model.trip_lines(""))
  for second in [10, 20, 30, 50] {
    clock = near(edit rng, second)
    model.clock = clock
    expect verdict(edit state, "CLOCK x {stamp(clock)}") == "OK"
    for _ in 0..2 { model.check_estimate(random_question(edit rng), edit state) }
  }
}

fn everything(edit rng: random.Rng) -> Question {
  Question {
    from: near(edit rng, -1 - rng.below(10)),
    until: near(edit rng, 50),
    seconds: [1, 2, 3, 7, 2_592_000][rng.below(5)],
    zones: [],
  }
}

test "once everything is finished, the usual fields are COMPARE's" (seed: u32) {
  var rng = random.new(seed)
  (model, plan) = busy_experiment(edit rng)
  var state = state_after(plan + model.trip_lines("") + ["CLOCK x 08:00"])
  line = everything(edit rng).line("x")
  for (measure, _, _) in measures {
    usual = helpers.ask(edit state, "COMPARE x", measure).trim_suffix("}")
    expect helpers.ask(edit state, line, measure).starts_with("{usual},")
  }
}

// The copies' names sort between the originals'.
test "a copy of every zone changes no difference, standard error or interval" (seed: u32) {
  var rng = random.new(seed)
  (model, plan) = busy_experiment(edit rng)
  copies = plan[1..plan.size - 1].map(line => {
    line.words()
      .map(word => if model.spans_of(word).size > 0 { "{word}-copy" } else { word })
      .join(" ")
  })

  events = model.trip_lines("") + ["CLOCK x {stamp(near(edit rng, 20 + rng.below(30)))}"]
  var single = state_after(plan + events)
  var double = state_after(plan[..1] + copies + plan[1..] + model.trip_lines("-copy") + events)

  line = Question { ..random_question(edit rng), zones: [] }.line("x")
  (first, second) = (answer(edit single, line), answer(edit double, line))
  for (measure, _, _) in measures {
    (one, two) = (first.at(measure), second.at(measure))
    expect two.at("on_blocks").int() == 2 * one.at("on_blocks").int()
    for field in ["difference", "periods", "std_error", "low", "high"] {
      expect two.at(field).json() == one.at(field).json()
    }
  }
}

fn answer(edit state: State, line: Str) -> json.Doc {
  json.parse(send(edit state, line).trim_prefix("OK "))
}
