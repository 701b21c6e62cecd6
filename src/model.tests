// Compares the server's replies with a plain model's, on random plans and streams in any order.
import json
import random
import server/saved_state
import ./helpers { send, verdict }
import ./model/checks { check_estimate, check_queries }
import ./model/lines {
  busy_experiment, near, question_of_everything, random_line, random_question, estimate_line,
  trip_lines,
}
import ./model/replies { stamp }
import ./model/rules { Model, Question, measures }
import ./state { State }

fn summaries(edit state: State, name: Str) -> Set<Text> {
  page = json.parse(send(edit state, "SUMMARIES {name}").trim_prefix("OK "))
  Set.of(page.at("blocks").items().map(summary => Text(summary.json())))
}

// The experiments share their zones' and trips' names, and one's name begins with the other's.
test "every answer agrees with the model, and only a late event or REWIND changes a summary" (
  seed: u32,
) {
  set_time_limit(120s)
  var rng = random.new(seed), state = State {}, models = Map<Text, Model>()
  for _ in 0..200 {
    name = ["x", "xy"][rng.below(2)]
    clock = models.get(name)?.clock
    var before = copy state
    step = random_line(edit rng, edit models, name)
    expect verdict(edit state, step.line) == step.verdict

    var tx = saved_state.fake_tx("", Moment.epoch())
    saved_state.run_rules(before, state, edit tx)
    expect tx.broken_rule is none

    for _, model in models { check_queries(model, edit rng, edit state) }
    if clock is some(reached) and (step.at else reached) >= reached {
      expect summaries(edit state, name).has_all(summaries(edit before, name))
    }
  }
}

// ## Busy experiments

fn state_after(lines: [Text]) -> State {
  var state = State {}
  for line in lines { expect verdict(edit state, line) == "OK" }
  state
}

test "estimates agree with the model as a busy experiment's clock moves" (seed: u32) {
  set_time_limit(120s)
  var rng = random.new(seed)
  (busy, plan) = busy_experiment(edit rng)
  var model = busy, state = state_after(plan + trip_lines(model, ""))
  for second in [10, 20, 30, 50] {
    clock = near(edit rng, second)
    model.clock = clock
    expect verdict(edit state, "CLOCK x {stamp(clock)}") == "OK"
    for _ in 0..2 { check_estimate(model, random_question(edit rng), edit state) }
  }
}

test "once everything is finished, the usual fields are COMPARE's" (seed: u32) {
  var rng = random.new(seed)
  (model, plan) = busy_experiment(edit rng)
  var state = state_after(plan + trip_lines(model, "") + ["CLOCK x 08:00"])
  line = estimate_line("x", question_of_everything(edit rng))
  for (measure, _, _) in measures {
    usual = helpers.ask(edit state, "COMPARE x", measure).trim_suffix("}")
    expect helpers.ask(edit state, line, measure).starts_with("{usual},")
  }
}

// The copies' names sort between the originals'.
test "a copy of every zone changes no difference, standard error or interval" (seed: u32) {
  var rng = random.new(seed)
  (model, plan) = busy_experiment(edit rng)
  copies = plan[1..plan.size - 1].map(line => {
    line.words()
      .map(word => if model.spans_of(word).size > 0 { "{word}-copy" } else { word })
      .join(" ")
  })

  events = trip_lines(model, "") + ["CLOCK x {stamp(near(edit rng, 20 + rng.below(30)))}"]
  var single = state_after(plan + events)
  var double = state_after(plan[..1] + copies + plan[1..] + trip_lines(model, "-copy") + events)

  line = estimate_line("x", Question { ..random_question(edit rng), zones: [] })
  (first, second) = (answer(edit single, line), answer(edit double, line))
  for (measure, _, _) in measures {
    (one, two) = (first.at(measure), second.at(measure))
    expect two.at("on_blocks").int() == 2 * one.at("on_blocks").int()
    for field in ["difference", "periods", "std_error", "low", "high"] {
      expect two.at(field).json() == one.at(field).json()
    }
  }
}

fn answer(edit state: State, line: Str) -> json.Doc {
  json.parse(send(edit state, line).trim_prefix("OK "))
}
