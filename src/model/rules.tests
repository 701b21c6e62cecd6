// The program's rules, written plainly and without any of its code. A Model is one experiment. It
// keeps only what was sent, and works out everything else from scratch.

pub data Span { zone: Text, start: Moment, end: Moment, arm: Text }
pub data Ask { zone: Text, at: Moment }
pub data End { at: Moment, fare: Int? }  // A cancellation has no fare.

pub data Model {
  name: Text,
  washout: Duration,
  timeout: Duration,
  is_started: Bool = false,
  spans: List<Span> = [],
  originals: Map<Text, List<Span>> = Map(),  // Each zone's SCHEDULE line.
  borders: List<(Text, Text)> = [],
  asks: Map<Text, Ask> = Map(),
  pickups: Map<Text, Moment> = Map(),
  ends: Map<Text, End> = Map(),
  clock: Moment? = none,
  late: List<Ask?> = [],  // For each late event, its trip's request, if that was known by then.
}

pub fn Model.spans_of(self, zone: Str) -> List<Span> { @spans.filter(span => span.zone == zone) }

pub fn Model.zone_count(self) -> Int { Set.of(@spans.map(span => span.zone)).size }

pub fn Model.trip_ids(self) -> List<Text> {
  Set.of(@asks.keys() + @pickups.keys() + @ends.keys()).keys().sorted()
}

// ## Trips and blocks

fn Model.span_at(self, zone: Str, at: Moment) -> Span? {
  @spans.first_where(span => span.zone == zone and span.start <= at < span.end)
}

// A setting can only change where a block starts or ends.
fn Model.was_different(self, zone: Str, arm: Str, at: Moment) -> Bool {
  since = at - @washout
  var moments: List<Moment> = [since]
  for span in @spans {
    if span.zone == zone { moments.extend([span.start, span.end]) }
  }

  moments.any(moment => since <= moment <= at and (@span_at(zone, moment)?.arm else "off") != arm)
}

pub fn Model.group(self, ask: Ask) -> Text {
  span = @span_at(ask.zone, ask.at) else return "unscheduled"
  if @was_different(ask.zone, span.arm, ask.at) { return "recent_switch" }
  for (first, second) in @borders {
    if first == ask.zone and @was_different(second, span.arm, ask.at) { return "neighbor" }
    if second == ask.zone and @was_different(first, span.arm, ask.at) { return "neighbor" }
  }

  "included"
}

// All that a label says.
pub fn Model.place(self, ask: Ask) -> (Span?, Text) { (@span_at(ask.zone, ask.at), @group(ask)) }

fn Model.has_reached(self, moment: Moment) -> Bool { @clock is some(clock) and clock >= moment }

fn Model.over_at(self, id: Str, ask: Ask) -> Moment {
  min(@ends.get(id)?.at else (ask.at + @timeout), ask.at + @timeout)
}

pub fn Model.outcome(self, id: Str) -> Text {
  ask = @asks.get(id) else return "awaiting_request"
  if @over_at(id, ask) == ask.at + @timeout {
    if @has_reached(ask.at + @timeout) { "timed_out" } else { "open" }
  } else if @ends.get(id)?.fare is none {
    "cancelled"
  } else {
    "completed"
  }
}

pub fn Model.wait_ms(self, id: Str) -> Int? {
  (ask, pickup) = (try @asks.get(id), try @pickups.get(id))
  if ask.at <= pickup < @over_at(id, ask) { (pickup - ask.at).micros() / 1_000 } else { none }
}

// Returns none if the block isn't finished.
pub fn Model.figures(self, span: Span) -> Map<Text, Int>? {
  if not @has_reached(span.end) { return none }

  var figures = Map<Text, Int>()
  for id, ask in @asks {
    if not span.has(ask) { continue }
    if not @has_reached(@over_at(id, ask)) { return none }

    group = @group(ask)
    figures.increment("requests")
    figures.increment(group)
    if group != "included" { continue }

    figures.increment(@outcome(id))
    if @outcome(id) == "completed" and @ends.get(id)?.fare is some(fare) {
      figures.get_or_insert("total_fares", 0) += fare
    }

    if @wait_ms(id) is some(wait) {
      figures.increment("pickups")
      figures.get_or_insert("wait_ms", 0) += wait
    }
  }

  figures
}

pub fn Span.has(self, ask: Ask) -> Bool { @start <= ask.at < @end and @zone == ask.zone }

// ## The comparison and estimates

// Each measure's name, and the figures that it divides.
pub const measures: List<(Str, Str, Str)> = [
  ("completion_rate", "completed", "included"),
  ("cancellation_rate", "cancelled", "included"),
  ("timeout_rate", "timed_out", "included"),
  ("fare_per_request", "total_fares", "included"),
  ("wait_seconds", "wait_ms", "pickups"),
]

// The value of each finished block that has one, in millionths.
pub fn block_values(blocks: [Map<Text, Int>], total: Str, count: Str) -> List<Int> {
  scale = if total == "wait_ms" { 1_000 } else { 1_000_000 }
  blocks.filter_map(figures => nearest(scale * (figures.get(total) else 0), try figures.get(count)))
}

pub fn nearest(total: Int, count: Int) -> Int? {
  if count == 0 { return none }
  total / count + if 2 * (total % count) >= count { 1 } else { 0 }
}

// What an ESTIMATE asks for.
pub data Question { from: Moment, until: Moment, seconds: Int, zones: List<Text> }

// The covered blocks of each period that has any.
pub fn Model.periods(self, question: Question) -> List<List<Span>> {
  var periods = List<List<Span>>(), start = question.from
  while start < question.until {
    end = min(start + 1s * question.seconds, question.until)
    spans = @spans.filter(span => {
      start <= span.start < end and (question.zones.is_empty() or question.zones.has(span.zone))
    })

    if not spans.is_empty() { periods.push(spans) }
    start = end
  }

  periods
}

pub fn Model.one_sided(self, used: [Span]) -> List<Text> {
  measured = used.filter(span => @figures(span)?.has("included") == true)
  Set.of(measured.map(span => span.zone)).keys().sorted().filter(zone => {
    Set.of(measured.filter(span => span.zone == zone).map(span => span.arm)).size == 1
  })
}

// One period's values for a measure.
pub data Values { on: List<Int>, off: List<Int> }

pub fn Model.values(self, spans: [Span], total: Str, count: Str) -> Values {
  on_blocks = spans.filter(span => span.arm == "on").filter_map(span => @figures(span))
  off_blocks = spans.filter(span => span.arm == "off").filter_map(span => @figures(span))
  Values { on: block_values(on_blocks, total, count), off: block_values(off_blocks, total, count) }
}

pub fn difference(periods: [Values]) -> F64 {
  (on, off) = (periods.flat_map(period => period.on), periods.flat_map(period => period.off))
  (F64(on.sum()) / F64(on.size) - F64(off.sum()) / F64(off.size)) / 1_000_000.0
}

// Each period is left out in turn.
pub fn standard_error(periods: [Values]) -> F64 {
  (n, full) = (periods.size, difference(periods))
  var squares = 0.0
  for at in 0..n {
    squares += (difference(periods[..at] + periods[at + 1..]) - full).powi(2)
  }

  (squares * F64(n - 1) / F64(n)).sqrt()
}

// ## What each command does
// These return the line's verdict, which is "OK" or the word for its rejection.

pub fn create(edit models: Map<Text, Model>, fresh: Model) -> Text {
  model = models.get_or_insert(fresh.name, fresh)
  if model.washout == fresh.washout and model.timeout == fresh.timeout { "OK" } else { "conflict" }
}

pub fn discard(edit models: Map<Text, Model>, name: Str) -> Text {
  if models[name].is_started { return "started" }
  _ = models.swap_remove(name)
  "OK"
}

pub fn Model.schedule(edit self, zone: Str, spans: List<Span>) -> Text {
  if @originals.get(zone) == spans { return "OK" }
  if not @spans_of(zone).is_empty() { return "conflict" }
  if @is_started { return "started" }
  @originals[zone] = spans
  @spans.extend(spans)
  "OK"
}

pub fn Model.extend(edit self, zone: Str, spans: List<Span>) -> Text {
  known = @spans_of(zone)
  if known.is_empty() { return "unknown_zone" }
  for at in 0..known.size {
    if known[at..].first_items(spans.size) == spans { return "OK" }
  }

  extended = Model { ..self, spans: @spans + spans }
  if known.any(span => span.end > spans[0].start)
      or @asks.any((_, ask) => extended.place(ask) != @place(ask)) {
    return "conflict"
  }

  @spans.extend(spans)
  "OK"
}

pub fn Model.touch(edit self, first: Text, second: Text) -> Text {
  if first == second { return "same_zone" }
  if @borders.has((first, second)) or @borders.has((second, first)) { return "OK" }
  if @is_started { return "started" }
  if @spans_of(first).is_empty() or @spans_of(second).is_empty() { return "unknown_zone" }
  @borders.push((first, second))
  "OK"
}

pub fn Model.start(edit self, zones_and_borders: (Int, Int)?) -> Text {
  if @spans.is_empty() { return "no_zones" }
  if zones_and_borders is some(numbers) and numbers != (@zone_count(), @borders.size) {
    return "plan_mismatch"
  }

  @is_started = true
  "OK"
}

pub fn Model.request(edit self, id: Str, ask: Ask) -> Text {
  if not @is_started { return "not_started" }
  offered = offer(edit @asks, id, ask)
  @verdict_on(id, ask.at, offered)
}

pub fn Model.pick_up(edit self, id: Str, at: Moment) -> Text {
  if not @is_started { return "not_started" }
  offered = offer(edit @pickups, id, at)
  @verdict_on(id, at, offered)
}

pub fn Model.end(edit self, id: Str, end: End) -> Text {
  if not @is_started { return "not_started" }
  offered = offer(edit @ends, id, end)
  @verdict_on(id, end.at, offered)
}

type Offered = new | repeated | conflicting

// The first of each kind of event stands.
fn offer<T: Equal + Copy + Owned>(edit events: Map<Text, T>, id: Str, event: T) -> Offered {
  if events.get(id) is some(first) {
    return if first == event { :repeated } else { :conflicting }
  }

  events[id] = event
  :new
}

fn Model.verdict_on(edit self, id: Str, at: Moment, offered: Offered) -> Text {
  if offered is :new and @has_reached(at + 1us) { @late.push(@asks.get(id)) }
  if offered is :conflicting { "conflict" } else { "OK" }
}

pub fn Model.advance_clock(edit self, to: Moment) -> Text {
  if not @is_started { return "not_started" }
  if not @has_reached(to) { @clock = to }
  "OK"
}

pub fn Model.rewind_clock(edit self, to: Moment) -> Text {
  if not @is_started { return "not_started" }
  if @has_reached(to) { @clock = to }
  "OK"
}
