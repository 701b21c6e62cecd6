// Sends queries to the real code, and expects the model's replies.
import json
import random
import ../helpers { send, verdict }
import ../state { State }
import ../student
import ./lines { estimate_line, near, random_question, trip_count, zones }
import ./replies { contrast, object, only_page, quoted, stamp }
import ./rules { Model, Question, Values, difference, measures, standard_error }

pub fn check_estimate(model: Model, question: Question, edit state: State) {
  if question.zones.any(zone => model.spans_of(zone).is_empty()) {
    expect verdict(edit state, estimate_line(model.name, question)) == "unknown_zone"
    return
  }

  periods = model.periods(question)
  ready = periods.filter(spans => spans.all(span => model.figures(span) is not none))
  reply = send(edit state, estimate_line(model.name, question))

  var fields: List<(Str, Text)> = [
    ("ready", "{ready.size}"),
    ("waiting", "{periods.size - ready.size}"),
    ("one_sided", "[{model.one_sided(ready.flatten()).map(zone => quoted(zone)).join(",")}]"),
  ]
  for (measure, total, count) in measures {
    values = ready.map(spans => model.values(spans, total, count))
    usual = contrast(values.flat_map(period => period.on), values.flat_map(period => period.off))
    told = json.parse(reply.trim_prefix("OK "))
    fields.push((measure, object(usual + uncertainty(values, told.at(measure)))))
  }

  expect reply == "OK {object(fields)}"
}

// A measure's last four fields. Three of them may be a little off, so those are as the server told
// them, once they've been checked.
fn uncertainty(ready: [Values], told: json.Node) -> List<(Str, Text)> {
  periods = ready.filter(period => period.on.size + period.off.size > 0)
  n = periods.size
  if periods.count(period => period.on.size > 0) < 2
      or periods.count(period => period.off.size > 0) < 2 {
    return [("periods", "{n}"), ("std_error", "null"), ("low", "null"), ("high", "null")]
  }

  (full, error) = (difference(periods), standard_error(periods))
  margin = student.t_value(n - 1) * error

  var fields: List<(Str, Text)> = [("periods", "{n}")]
  for (name, exact) in [("std_error", error), ("low", full - margin), ("high", full + margin)] {
    expect (told.at(name).float() - exact).abs() <= 0.00001 + error / 1_000_000.0
    expect told.at(name).json().cut('.').1?.size == 6
    fields.push((name, told.at(name).json()))
  }

  fields
}

// Sends every kind of query. The listings are also asked for from a random place.
pub fn check_queries(model: Model, edit rng: random.Rng, edit state: State) {
  expect send(edit state, "STATUS {model.name}") == "OK {replies.status(model)}"
  expect send(edit state, "COMPARE {model.name}") == "OK {replies.comparison(model)}"
  check_estimate(model, random_question(edit rng), edit state)

  (id, ids) = ("{rng.below(trip_count)}", model.trip_ids())
  trips = ids.map(known => replies.trip(model, known))
  later_trips = trips.last_items(ids.count(known => known > id))
  expect send(edit state, "TRIPS {model.name}") == "OK {only_page("trips", trips)}"
  expect send(edit state, "TRIPS {model.name} {id}") == "OK {only_page("trips", later_trips)}"
  if ids.has(id) {
    expect send(edit state, "TRIP {model.name} {id}") == "OK {replies.trip(model, id)}"
  } else {
    expect verdict(edit state, "TRIP {model.name} {id}") == "unknown_trip"
  }

  (zone, start) = (zones[rng.below(zones.size)], near(edit rng, rng.below(30)))
  var blocks = List<Text>(), later_blocks = List<Text>()
  for span in model.spans.sorted_by(span => (span.zone[..], span.start)) {
    summary = replies.summary(model, span) else continue
    if (span.zone[..], span.start) > (zone, start) { later_blocks.push(summary) }
    blocks.push(summary)
  }

  expect send(edit state, "SUMMARIES {model.name}") == "OK {only_page("blocks", blocks)}"
  expect send(edit state, "SUMMARIES {model.name} {zone} {stamp(start)}")
    == "OK {only_page("blocks", later_blocks)}"
}
