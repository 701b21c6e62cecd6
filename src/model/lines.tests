// Draws random lines, and applies each to the model.
import random
import ./replies { stamp }
import ./rules { Ask, End, Model, Question, Span }

pub const zones: List<Str> = ["a", "b", "c"]
pub const trip_count = 12

// A time at or near this second, so that times often tie or just miss. The seconds are counted from
// shortly before 1970, where a key's sign changes.
pub fn near(edit rng: random.Rng, second: Int) -> Moment {
  Moment.from_seconds(second - 15) + [0s, 0s, 0s, 0s, 1us, -1us, 1_999us, 400ms][rng.below(8)]
}

// `verdict` is the one that the line should get. `at` is its time, unless it's part of a plan.
pub data Step { line: Text, verdict: Text = "OK", at: Moment? = none }

// Returns the words from the zone on, and their blocks.
fn random_blocks(
  edit rng: random.Rng,
  zone: Str,
  first_second: Int,
  steps: Int,
) -> (Text, List<Span>) {
  var second = first_second, start = near(edit rng, second)
  var line = "{zone} {stamp(start)}", spans = List<Span>()
  for at in 0..steps {
    second += 1 + rng.below(8)
    (end, arm) = (near(edit rng, second), ["on", "off", "gap"][rng.below(2 + at % 2)])
    line.add(" {arm} {stamp(end)}")
    if arm != "gap" { spans.push(Span { zone, start, end, arm }) }
    start = end
  }

  (line, spans)
}

// The same for some blocks in a row that the zone already has.
fn Model.random_known_blocks(self, edit rng: random.Rng, zone: Str) -> (Text, List<Span>) {
  known = @spans_of(zone)
  spans = known[rng.below(2) * rng.below(known.size)..].first_items(1 + rng.below(6))
  var line = "{zone} {stamp(spans[0].start)}"
  for at, span in spans {
    if at > 0 and spans[at - 1].end < span.start { line.add(" gap {stamp(span.start)}") }
    line.add(" {span.arm} {stamp(span.end)}")
  }

  (line, spans)
}

fn Model.random_schedule(edit self, edit rng: random.Rng, zone: Str) -> Step {
  first_second = rng.below(3)
  (words, spans) = if @originals.has(zone) and rng.below(2) == 0 {
    @random_known_blocks(edit rng, zone)
  } else {
    steps = [1, 2, 5, 5][rng.below(4)]
    random_blocks(edit rng, zone, first_second, steps)
  }

  Step { line: "SCHEDULE {@name} {words}", verdict: @schedule(zone, spans) }
}

// Most begin near the end of the zone's last block, on either side of it.
fn Model.random_extension(edit self, edit rng: random.Rng, zone: Str) -> Step {
  known = @spans_of(zone)
  (words, spans) = if not known.is_empty() and rng.below(4) == 0 {
    @random_known_blocks(edit rng, zone)
  } else {
    end_second = known.last().map(span => span.end.seconds() + 15) else 0
    (first_second, steps) = (end_second + rng.below(4), 1 + rng.below(3))
    random_blocks(edit rng, zone, first_second, steps)
  }

  Step { line: "EXTEND {@name} {words}", verdict: @extend(zone, spans) }
}

// Most have numbers, each of which is right more often than not.
fn Model.random_start(edit self, edit rng: random.Rng) -> Step {
  if rng.below(4) == 0 { return Step { line: "START {@name}", verdict: @start(none) } }

  zone_count = if rng.below(3) == 0 { rng.below(5) } else { @zone_count() }
  border_count = if rng.below(3) == 0 { rng.below(5) } else { @borders.size }
  line = "START {@name} {zone_count} {border_count}"
  Step { line, verdict: @start((zone_count, border_count)) }
}

fn random_zone(edit rng: random.Rng) -> Text { zones[rng.below(zones.size)] }

// Half of them name no zone, and the rest may name one twice.
pub fn random_question(edit rng: random.Rng) -> Question {
  first = rng.below(12) - 4
  Question {
    from: near(edit rng, first),
    until: near(edit rng, first + 1 + rng.below(50)),
    seconds: 1 + rng.below(12),
    zones: List.filled_by(rng.below(2) * (1 + rng.below(3)), _ => random_zone(edit rng)),
  }
}

pub fn estimate_line(name: Str, question: Question) -> Text {
  range = "{stamp(question.from)} {stamp(question.until)}"
  "ESTIMATE {name} {range} {question.seconds} {question.zones.join(" ")}"
}

fn Model.random_event(edit self, edit rng: random.Rng) -> Step {
  (kind, number) = (rng.below(10), rng.below(trip_count))
  (id, at) = ("{number}", near(edit rng, 2 * number + rng.below(if kind <= 2 { 3 } else { 8 })))
  (line, expected) = match kind {
    0..=2 => {
      ask = Ask { zone: random_zone(edit rng), at }
      ("REQUEST {@name} {id} {stamp(at)} {ask.zone}", @request(id, ask))
    }
    3..=4 => ("PICKUP {@name} {id} {stamp(at)}", @pick_up(id, at))
    5 => ("CANCEL {@name} {id} {stamp(at)}", @end(id, End { at, fare: none }))
    6..=7 => {
      fare = rng.below(5_000)
      ("COMPLETE {@name} {id} {stamp(at)} {fare}", @end(id, End { at, fare }))
    }
    8 => {
      to = at + 6s
      return Step { line: "CLOCK {@name} {stamp(to)}", verdict: @advance_clock(to), at: to }
    }
    else => {
      to = at + 12s
      return Step { line: "REWIND {@name} {stamp(to)}", verdict: @rewind_clock(to), at: to }
    }
  }

  Step { line, verdict: expected, at }
}

// Most lines suit the experiment's stage, but any may come too early or too late.
fn Model.random_step(edit self, edit rng: random.Rng) -> Step {
  if rng.below(10) == 0 {
    extended = random_zone(edit rng)
    return @random_extension(edit rng, extended)
  }

  is_event = (rng.below(12) > 0) == @is_started
  if is_event { return @random_event(edit rng) }

  zone = random_zone(edit rng)
  match rng.below(12) {
    0..=5 => @random_schedule(edit rng, zone)
    6..=10 => {
      other = random_zone(edit rng)
      Step { line: "TOUCH {@name} {zone} {other}", verdict: @touch(zone, other) }
    }
    else => @random_start(edit rng)
  }
}

// Makes a line for the named experiment, which may not exist.
pub fn random_line(edit rng: random.Rng, edit models: Map<Text, Model>, name: Str) -> Step {
  var fresh = Model { name, washout: 1s * rng.below(4), timeout: 1s * (1 + rng.below(12)) }
  if rng.below(40) < if models.has(name) { 1 } else { 20 } {
    line = "EXPERIMENT {name} {fresh.washout.seconds()} {fresh.timeout.seconds()}"
    return Step { line, verdict: rules.create(edit models, fresh) }
  }

  edit model = models.get(name)
    else return Step { line: fresh.random_step(edit rng).line, verdict: "unknown_experiment" }

  if rng.below(40) > 0 { return model.random_step(edit rng) }
  Step { line: "DISCARD {name}", verdict: rules.discard(edit models, name) }
}

// ## Busy experiments

// Every block has a few trips, so that an estimate has something to measure. Zones switch at
// different times, and c may be next to a zone that's always off.
pub fn busy_experiment(edit rng: random.Rng) -> (Model, List<Text>) {
  var model = Model { name: "x", washout: 0s, timeout: 4s }
  var lines: List<Text> = ["EXPERIMENT x 0 4"]
  for zone in ["a", "b", "c", "outside"] {
    var at = near(edit rng, 0), line = "SCHEDULE x {zone} {stamp(at)}"
    for _ in 0..if zone == "outside" { 1 } else { 10 } {
      arm = if zone == "outside" { "off" } else { ["on", "off"][rng.below(2)] }
      model.spans.push(Span { zone, start: at, end: at + 1s * (2 + rng.below(3)), arm })
      at = model.spans[model.spans.size - 1].end
      line.add(" {arm} {stamp(at)}")
    }

    lines.push(line)
  }

  if rng.below(2) == 0 {
    model.borders.push(("c", "outside"))
    lines.push("TOUCH x c outside")
  }

  model.is_started = true
  lines.push("START x")

  (lowest_fare, spread) = [(0, 5_000), (0, 1_000_000_001), (999_999_998, 3)][rng.below(3)]
  for span in model.spans {
    for _ in 0..rng.below(4) {
      (id, at) = ("{model.asks.size}", span.start + 1s * rng.below(2))
      model.asks[id] = Ask { zone: span.zone, at }
      if rng.below(3) > 0 { model.pickups[id] = at + 1ms * rng.below(2_000) }
      fare: Int? = if rng.below(6) > 0 { lowest_fare + rng.below(spread) } else { none }
      if rng.below(8) > 0 { model.ends[id] = End { at: at + 2s, fare } }
    }
  }

  (model, lines)
}

// The lines that send every trip, with `suffix` added to its name and its zone's.
pub fn trip_lines(model: Model, suffix: Str) -> List<Text> {
  model.asks.map((id, ask) => "REQUEST x {id}{suffix} {stamp(ask.at)} {ask.zone}{suffix}")
    + model.pickups.map((id, at) => "PICKUP x {id}{suffix} {stamp(at)}")
    + model.ends.map((id, end) => match end.fare {
      some(fare) => "COMPLETE x {id}{suffix} {stamp(end.at)} {fare}"
      none => "CANCEL x {id}{suffix} {stamp(end.at)}"
    })
}

pub fn question_of_everything(edit rng: random.Rng) -> Question {
  Question {
    from: near(edit rng, -1 - rng.below(10)),
    until: near(edit rng, 50),
    seconds: [1, 2, 3, 7, 2_592_000][rng.below(5)],
    zones: [],
  }
}
