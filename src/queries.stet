// Answers the commands that only read.
import json { Json }
import ./protocol { Query }
import ./state { Experiment, State }
import ./values { Name }

data Status is Json {
  washout_seconds: Int,
  timeout_seconds: Int,
  zones: Int,
  blocks: Int,
  started: Bool,
}

pub fn reply(state: State, name: Name, query: Query) -> Text {
  ("OK {answer(state, name, query)}") catch rejection { rejection.reply() }
}

fn answer(state: State, name: Name, query: Query) -> Text {
  experiment = state.experiment(name)
  match query {
    :status => json.encode(status(state, name, experiment))
  }
}

fn status(state: State, name: Name, experiment: Experiment) -> Status {
  Status {
    washout_seconds: experiment.washout_seconds,
    timeout_seconds: experiment.timeout_seconds,
    zones: state.schedules.count_under(name),
    blocks: experiment.block_count,
    started: experiment.is_started,
  }
}
