// Carries out the commands that write. Each makes all of its checks before its first edit, so one
// that's rejected has nothing to undo.
import ./plans
import ./protocol { Command }
import ./state { State }
import ./values { Name }

pub fn reply(edit state: State, experiment: Name, command: Command) -> Text {
  run(edit state, experiment, command) catch rejection { rejection.reply() }
}

fn run(edit state: State, experiment: Name, command: Command) -> Text {
  match command {
    :create(washout, timeout) => plans.create(edit state, experiment, washout, timeout)
  }

  "OK"
}
