// Carries out the commands that write. Each makes all of its checks before its first edit, so one
// that's rejected has nothing to undo.
import ./plans
import ./protocol { Command }
import ./state { State }
import ./values { Name }

pub fn reply(edit state: State, experiment: Name, command: Command) -> Text {
  run(edit state, experiment, command) catch rejection { rejection.reply() }
}

fn run(edit state: State, experiment: Name, command: Command) -> Text {
  match command {
    :create(washout, timeout) => plans.create(edit state, experiment, washout, timeout)
    :schedule(zone, schedule) => plans.add_schedule(edit state, experiment, zone, schedule)
    :touch(first, second) => plans.touch(edit state, experiment, first, second)
    :start => plans.start(edit state, experiment)
    :discard => plans.discard(edit state, experiment)
  }

  "OK"
}
