// Answers the commands that only read.
import json { Json }
import ./protocol { Query }
import ./state { Experiment, State }
import ./values { Name }

data Status is Json { washout_seconds: Int, timeout_seconds: Int }

pub fn reply(state: State, name: Name, query: Query) -> Text {
  ("OK {answer(state, name, query)}") catch rejection { rejection.reply() }
}

fn answer(state: State, name: Name, query: Query) -> Text {
  experiment = state.experiment(name)
  match query {
    :status => json.encode(status(experiment))
  }
}

fn status(experiment: Experiment) -> Status {
  Status {
    washout_seconds: experiment.washout_seconds,
    timeout_seconds: experiment.timeout_seconds,
  }
}
