// The replies that the model's rules call for, as JSON.
import time { Timestamp }
import ./rules { Ask, Model, Span, block_values, measures, nearest }

pub fn stamp(moment: Moment) -> Text { "{Timestamp.of(moment)}" }

pub fn quoted(text: Text?) -> Text { "\"{text else return "null"}\"" }

fn quoted_time(moment: Moment?) -> Text { quoted(moment.map(known => stamp(known))) }

fn decimal(units: Int?, places: Int) -> Text {
  known = units else return "null"
  if places == 0 { return "{known}" }
  (sign, one) = (if known < 0 { "-" } else { "" }, 10.pow(places))
  "{sign}{known.abs() / one}.{(known.abs() % one).zero_pad(places)}"
}

pub fn object(fields: [(Str, Text)]) -> Text {
  "\{{fields.map(((name, value)) => "\"{name}\":{value}").join(",")}}"
}

pub fn only_page(name: Str, items: [Text]) -> Text {
  object([(name, "[{items.join(",")}]"), ("next", "null")])
}

fn figure(figures: Map<Text, Int>, name: Str) -> (Str, Text) {
  (name, "{figures.get(name) else 0}")
}

fn excluded(figures: Map<Text, Int>) -> Text {
  object(["recent_switch", "neighbor", "unscheduled"].map(reason => figure(figures, reason)))
}

pub fn status(model: Model) -> Text {
  var groups = Map<Text, Int>()
  for _, ask in model.asks { groups.increment(model.group(ask)) }
  object([
    ("washout_seconds", "{model.washout.seconds()}"),
    ("timeout_seconds", "{model.timeout.seconds()}"),
    ("zones", "{model.zone_count()}"),
    ("blocks", "{model.spans.size}"),
    ("borders", "{model.borders.size}"),
    ("started", "{model.is_started}"),
    ("clock", quoted_time(model.clock)),
    ("requests", "{model.asks.size}"),
    figure(groups, "included"),
    ("excluded", excluded(groups)),
    ("awaiting_request", "{model.trip_ids().size - model.asks.size}"),
    ("late_events", "{model.late.size}"),
  ])
}

fn label(model: Model, ask: Ask) -> Text {
  (span, group) = model.place(ask)
  object([
    ("block", quoted_time(span?.start)),
    ("arm", quoted(span?.arm)),
    ("included", "{group == "included"}"),
    ("reason", if group == "included" { "null" } else { quoted(group) }),
  ])
}

pub fn trip(model: Model, id: Str) -> Text {
  ask = model.asks.get(id)
  object([
    ("trip", quoted(id)),
    ("zone", quoted(ask?.zone)),
    ("label", ask.map(known => label(model, known)) else "null"),
    ("outcome", quoted(model.outcome(id))),
    ("requested_at", quoted_time(ask?.at)),
    ("picked_up_at", quoted_time(model.pickups.get(id))),
    ("ended_at", quoted_time(model.ends.get(id)?.at)),
    ("wait_seconds", decimal(model.wait_ms(id), 3)),
    ("fare", decimal(model.ends.get(id)?.fare, 0)),
  ])
}

// Returns none if the block isn't finished.
pub fn summary(model: Model, span: Span) -> Text? {
  figures = try model.figures(span)
  object([
    ("zone", quoted(span.zone)),
    ("start", quoted_time(span.start)),
    ("end", quoted_time(span.end)),
    ("arm", quoted(span.arm)),
    figure(figures, "requests"),
    figure(figures, "included"),
    ("excluded", excluded(figures)),
    figure(figures, "completed"),
    figure(figures, "cancelled"),
    figure(figures, "timed_out"),
    figure(figures, "total_fares"),
    figure(figures, "pickups"),
    ("total_wait_seconds", decimal(figures.get("wait_ms") else 0, 3)),
    ("late_events", "{model.late.count(ask => ask is some(known) and span.has(known))}"),
  ])
}

pub fn comparison(model: Model) -> Text {
  on_blocks = model.spans.filter(span => span.arm == "on").filter_map(span => model.figures(span))
  off_blocks = model.spans.filter(span => span.arm == "off").filter_map(span => model.figures(span))
  var fields = List<(Str, Text)>()
  for (measure, total, count) in measures {
    (on, off) = (block_values(on_blocks, total, count), block_values(off_blocks, total, count))
    fields.push((measure, object(contrast(on, off))))
  }

  object(fields)
}

pub fn contrast(on_values: [Int], off_values: [Int]) -> List<(Str, Text)> {
  (on, off) = (nearest(on_values.sum(), on_values.size), nearest(off_values.sum(), off_values.size))
  difference: Int? = if on is some(first) and off is some(second) { first - second } else { none }
  [
    ("on", decimal(on, 6)),
    ("off", decimal(off, 6)),
    ("difference", decimal(difference, 6)),
    ("on_blocks", "{on_values.size}"),
    ("off_blocks", "{off_values.size}"),
  ]
}
